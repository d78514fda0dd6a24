import json
import test_tabs { BrowserTab, css, role, wait }
import ../playing { menu_scores, open_table, play, progress, resume, start_season, visit }
import ../rules/helpers { season_of }
import ../rules/verdict { verdict_on }

with test_tabs

fn sum(tab: BrowserTab) -> Text { tab.texts(css("#season-sum")).join("") }

fn losses(tab: BrowserTab) -> Text { tab.texts(css(".losses li")).join(", ") }

fn best_season(tab: BrowserTab) -> Text { tab.texts(css(".best-season b")).join("") }

test "two seasons from table 8 get their verdicts, and the better stays on the menu" {
  set_time_limit(10m)
  tab = start_season()
  play(tab, "ABA ABA ABA ABA AA")
  tab.click("Menu")
  expect best_season(tab) == ""
  tab.click("Close")
  play(tab, "A")
  expect progress(tab) == "Critic 5 of 5, 76, 29, 62, 44, 26, Total 237"
  expect not tab.is_visible("Next critic") and not tab.is_visible("Give up the season")
  tab.reload()
  wait(200ms)
  expect tab.is_visible("The verdict")
  tab.click("See the menu")
  expect menu_scores(tab) == "26 76 62 44 29" and best_season(tab) == "237"
  tab.click(css(".menu-card footer button", text: "The verdict"))
  expect sum(tab) == "76 + 29 + 62 + 44 + 26 = 237" and tab.is_visible(role(:img, "No star"))
  expect losses(tab) == "Longest sweep 113, Stray spots 73, Balance 46, Empty space 31"
  expect tab.texts(css(".courses b")) == ["76", "29", "62", "44", "26"]
  expect tab.texts(css(".courses cite"))[..2] == ["Ignatius Bitterling", "Octavia Marrow"]
  tab.click("Leave the verdict")
  expect progress(tab) == "" and tab.is_visible("Start a season") and tab.is_visible("Next critic")
  expect tab.is_focused(css("#headline"))

  visit(tab, "/?table=8")
  tab.click("Start a season")
  play(tab, "AAA AAA AAA AAA AAA")
  tab.click("The verdict")
  expect sum(tab) == "25 + 2 + 62 + 0 + 26 = 115"
  expect losses(tab) == "Longest sweep 113, Balance 107, Empty space 92, Stray spots 73"
  tab.press("escape")
  tab.click("Menu")
  expect tab.count(css(".menu-card li")) == 10 and best_season(tab) == "237"
}

test "a verdict with no star says where the first is, and a click outside doesn't close it" {
  set_time_limit(120s)
  tab = resume("AAA AAA AAA AAA AAA")
  tab.click("The verdict")
  expect tab.texts(css(".award :is(h3, p)"))
    == ["No star. The guide was passing, and kept going.", "The first star is at 400."]
  tab.point_at(css(".verdict"), -30.0, 100.0)
  tab.pointer_down()
  tab.pointer_up()
  wait(1s)
  expect sum(tab).ends_with("= 115")
  tab.reload()
  wait(200ms)
  expect progress(tab) == "Critic 5 of 5, 25, 2, 62, 0, 26, Total 115"
}

fn reopen(tab: BrowserTab, plates: Str) {
  verdict = verdict_on(season_of(plates)) else panic("the season isn't complete")
  tab.store_file("verdicts/spring", json.encode(verdict))
  tab.click("Menu")
  tab.click("Reopen its verdict")
}

test "the menu and the verdict show the stars" {
  (plates, total, stars) = each(
    ("AAA S S S S", "425", "1 star"),
    ("BBB S S S S", "476", "2 stars"),
    ("S S S S S", "500", "3 stars"),
  )

  tab = open_table()
  reopen(tab, plates)
  expect sum(tab).ends_with("= {total}") and tab.name_of(css(".award .stars")) == stars
  expect "{tab.count(css(".award .earned"))}" == stars[..1]
  expect (losses(tab) == "") == (total == "500")
  tab.click("Leave the verdict")
  expect best_season(tab) == total and tab.name_of(css(".best-season .stars")) == stars
}

test "an old verdict has its pictures, fits a phone, and doesn't end the season under way" {
  tab = start_season()
  reopen(tab, "AAA S S S S")
  wait(200ms)

  // The balsamic is 90 mm above the middle of a picture that's 310 mm across.
  picture = css(".courses li:first-child canvas")
  side = tab.bounding_box(picture).width
  color = tab.color_at(picture, side / 2.0, side * 61.0 / 310.0)
  expect color.a == 255 and color.r < 90
  tab.resize(340, 700)
  expect not tab.overflows_horizontally(css(".verdict"))
  tab.click("Leave the verdict")
  expect progress(tab) == "Critic 1 of 5, Total 0"
}

test "a damaged verdict is counted on the menu" {
  tab = open_table()
  tab.store_file("verdicts/spring", "[")
  tab.click("Menu")
  expect tab.is_visible("1 saved verdict couldn't be read.") and best_season(tab) == ""
}
