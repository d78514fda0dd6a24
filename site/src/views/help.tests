import test_tabs { css, open_tab }

test "on a first visit, the digits choose the sauces, and m opens an empty menu" with test_tabs {
  tab = open_tab("/")
  for i, sauce in ["basil", "chili", "balsamic", "saffron", "beetroot"] {
    tab.press("{5 - i}")
    expect tab.texts(css(".pot[aria-pressed=true] span")) == [sauce]
  }

  tab.press("m")
  expect tab.is_visible("Nothing yet. When a critic has finished, your best plate goes here.")
}
