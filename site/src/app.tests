import test_tabs { css, open_tab }
import ./playing { open_table, serve_three_plates }

with test_tabs

test "every screen fits a small phone" {
  set_time_limit(120s)
  tab = open_table()
  tab.resize(340, 700)
  expect not tab.overflows_horizontally(css("html"))
  serve_three_plates(tab)
  expect not tab.overflows_horizontally(css("html"))
  tab.click("The secret")
  expect not tab.overflows_horizontally(css("html"))
  tab.click("See the menu")
  expect not tab.overflows_horizontally(css("dialog"))
}

test "clicking and typing at random breaks nothing" {
  set_time_limit(120s)
  tab = open_tab("/")
  tab.set_frame_rate(10)
  tab.run_random_steps(60)
}
