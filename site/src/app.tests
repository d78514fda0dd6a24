import test_tabs { css, open_tab }

test "a white plate sits on a dark counter" with test_tabs {
  tab = open_tab("/")
  expect tab.color_at(css("canvas"), 200.0, 45.0).r > 230
  expect tab.color_at(css("canvas"), 10.0, 10.0).r < 90
}
