import test_tabs { css, wait }
import ../playing {
  dollop, give_up, menu_scores, open_table, plate_tabs, play, progress, serve_perfect_at_table_8,
  spoonfuls, start_season,
}

with test_tabs

test "the seated critic opens a season, and the sauce on their plate stays" {
  tab = open_table()
  dollop(tab, 0.0, -90.0)
  tab.click("Start a season")
  expect progress(tab) == "Critic 1 of 5, Total 0" and tab.is_visible("Table 8")
  expect spoonfuls(tab) == "5 spoonfuls left" and not tab.is_visible("Start a season")
  expect not tab.address().contains("table")
}

test "a season isn't offered during a sitting, and after one it opens with a new critic" {
  set_time_limit(120s)
  tab = open_table()
  play(tab, "A")
  expect not tab.is_visible("Start a season")
  tab.click("Plate it again")
  serve_perfect_at_table_8(tab)
  tab.click("Start a season")
  expect progress(tab) == "Critic 1 of 5, Total 0" and not tab.is_visible("Table 8")
  expect plate_tabs(tab) == "Plate 1"
}

test "the masthead follows the season, and each sitting puts its dish on the menu" {
  set_time_limit(120s)
  tab = start_season()
  play(tab, "AB")
  expect progress(tab) == "Critic 1 of 5, Total 0"
  play(tab, "A")
  expect progress(tab) == "Critic 1 of 5, 76, Total 76"
  play(tab, " ABA")
  expect progress(tab) == "Critic 2 of 5, 76, 29, Total 105" and tab.is_visible("Table 9")
  tab.click("See the menu")
  expect menu_scores(tab) == "29 76"
  tab.click("Seat the next critic")
  expect progress(tab) == "Critic 3 of 5, 76, 29, Total 105" and tab.is_visible("Table 10")
}

test "giving up asks first, and leaves the critic as a lone sitting" {
  set_time_limit(120s)
  tab = start_season()
  play(tab, "B")
  tab.click("Give up the season")
  tab.click("Keep cooking")
  expect progress(tab) == "Critic 1 of 5, Total 0"
  give_up(tab)
  expect progress(tab) == "" and tab.texts(css("h2")) == ["Ignatius Bitterling"]
  expect plate_tabs(tab) == "Plate 1 76, Plate 2" and tab.is_focused(css("#plate"))
  tab.click("Plate it again")
  expect tab.has_text(css(".lead"), "2 plates left")
  play(tab, "AA")
  tab.click("See the menu")
  expect menu_scores(tab) == "76" and tab.count(css(".best-season")) == 0
  tab.reload()
  wait(200ms)
  expect plate_tabs(tab) == "Plate 1" and tab.is_visible("Start a season")
}

test "the dishes of a season that's given up stay on the menu" {
  set_time_limit(120s)
  tab = start_season()
  serve_perfect_at_table_8(tab)
  give_up(tab)
  tab.click("Next critic")
  expect progress(tab) == "" and tab.is_visible("Start a season")
  tab.reload()
  tab.click("Menu")
  expect menu_scores(tab) == "100"
}
