import json
import test_tabs { BrowserTab, css, wait }
import ./old_saves { old_season }
import ./playing {
  asks_before_reloading, dollop, give_up, make, menu_scores, open_page, open_table, plate_tabs,
  play, progress, resume, save_warning, serve_perfect_at_table_8, spoonfuls, start_season, visit,
}
import ./rules/helpers { season_of }
import ./rules/verdict { verdict_on }

with test_tabs

fn read_menu(tab: BrowserTab) -> Text {
  tab.click("Menu")
  scores = menu_scores(tab)
  tab.click("Close")
  scores
}

test "a reload resumes the season, with its plates and notes, and lists its dish once" {
  set_time_limit(120s)
  tab = start_season()
  play(tab, "AB")
  expect not asks_before_reloading(tab)
  expect progress(tab) == "Critic 1 of 5, Total 0" and tab.texts(css("#score")) == ["76"]
  expect plate_tabs(tab) == "Plate 1 25, Plate 2 76, Plate 3" and tab.count(css(".hint")) == 0
  tab.click("Plate it again")
  expect tab.texts(css("#gauge-space .note")) == ["Wants under 79%"]
  play(tab, "A")
  for _ in 0..2 { expect not asks_before_reloading(tab) }
  expect tab.is_visible("Plate 2 goes on the menu.") and read_menu(tab) == "76"
  tab.click("Next critic")
  for _ in 0..2 {
    expect tab.texts(css("h2")) == ["Octavia Marrow"] and tab.is_visible("Table 9")
    expect progress(tab) == "Critic 2 of 5, 76, Total 76" and plate_tabs(tab) == "Plate 1"
    expect not asks_before_reloading(tab)
  }

  dollop(tab, 0.0, -90.0)
  expect asks_before_reloading(tab)
}

test "a season from before the line on going backward resumes, and its review has the line" {
  set_time_limit(120s)
  tab = open_table()
  tab.store_file("season", old_season)
  visit(tab, "/")
  expect plate_tabs(tab) == "Plate 1 37, Plate 2 25, Plate 3"
  expect tab.texts(css("#setback")) == ["You've gone backward on balance, from 12 marks to 0."]
}

test "a dare link opens a lone sitting, which doesn't count, and then returns to the season" {
  set_time_limit(120s)
  tab = start_season()
  play(tab, "A")
  visit(tab, "/?table=10")
  expect progress(tab) == "Your season is waiting." and not tab.is_visible("Start a season")
  play(tab, "AAA")
  expect read_menu(tab) == "62" and not tab.is_visible("Start a season")
  tab.click("Next critic")
  expect tab.is_visible("Table 8") and progress(tab) == "Critic 1 of 5, Total 0"
  expect plate_tabs(tab) == "Plate 1 25, Plate 2" and not tab.address().contains("table")
  tab.click("Plate it again")
  expect tab.has_text(css(".lead"), "2 plates left")
}

test "a dare link to the season's own critic shows their secret, and costs the season nothing" {
  set_time_limit(120s)
  play(start_season(), "A")
  tab = open_table()
  play(tab, "CCC")
  tab.click("The secret")
  expect tab.texts(css("#gauge-balance .note")) == ["28 to 42 mm, for 40 marks"]
  tab.click("Next critic")
  expect progress(tab) == "Critic 1 of 5, Total 0" and plate_tabs(tab) == "Plate 1 25, Plate 2"
  tab.click("Plate it again")
  expect tab.has_text(css(".lead"), "2 plates left") and read_menu(tab) == "27"
}

test "the dishes and the verdict that a crash kept from being written are written on resuming" {
  set_time_limit(120s)
  tab = resume("ABA AAA S S AAA")
  tab.reload()
  expect read_menu(tab) == "26 100 100 76 2"

  // With another season in its place, the menu has only what was written.
  visit(tab, "/?table=8")
  tab.store_file("season", text_of(season_of("", id: "summer")))
  tab.reload()
  tab.click("Menu")
  expect menu_scores(tab) == "26 100 100 76 2" and tab.texts(css(".best-season b")) == ["304"]
}

// The two seasons share their first plate, which was the best only by the earlier measuring.
test "a saved season that's measured anew changes no dish and no verdict on the menu" {
  set_time_limit(120s)
  (tab, as_listed) = (open_table(), season_of("AAA S S S S"))
  for dish in as_listed.dishes() { tab.store_file("dishes/{dish.id}", json.encode(dish)) }
  tab.store_file("verdicts/spring", json.encode(verdict_on(as_listed)))
  tab.store_file("season", text_of(season_of("ABA S S S S")))
  for _ in 0..2 {
    visit(tab, "/")
    expect progress(tab).ends_with("Total 476")
    tab.click("Menu")
    expect menu_scores(tab) == "100 100 100 100 25" and tab.texts(css(".best-season b")) == ["425"]
  }
}

test "a later season with the same total doesn't take the best one's place" {
  set_time_limit(120s)
  tab = open_table()
  earlier = verdict_on(season_of("S S S S AAA", id: "winter")) else panic("it isn't complete")
  tab.store_file("verdicts/winter", json.encode(earlier).replace("Casimir Sloe", "The earlier"))
  tab.store_file("season", text_of(season_of("S S S S AA")))
  visit(tab, "/")
  play(tab, "A")
  expect progress(tab).ends_with("Total 426")
  tab.click("Menu")
  tab.click("Reopen its verdict")
  expect tab.is_visible("The earlier")
}

test "a damaged season seats a lone critic, and harms neither the dishes nor the best season" {
  set_time_limit(120s)
  tab = resume("ABA S S S S")
  tab.click("The verdict")
  tab.click("Leave the verdict")
  tab.store_file(
    "season",
    each("", `{"id":"spring"}`, text_of(season_of("A")).replace("beef", "maki")),
  )
  tab.reload()
  wait(200ms)
  expect progress(tab) == "The saved season couldn't be read." and plate_tabs(tab) == "Plate 1"
  tab.click("Menu")
  expect menu_scores(tab) == "100 100 100 100 76" and tab.texts(css(".best-season b")) == ["476"]
  tab.click("Close")
  tab.click("Start a season")
  tab.reload()
  wait(200ms)
  expect progress(tab) == "Critic 1 of 5, Total 0"
}

test "if saving fails, play goes on with a warning, and the next save has it all" {
  set_time_limit(120s)
  tab = start_season()
  tab.set_storage_full(true)
  serve_perfect_at_table_8(tab)
  expect tab.is_visible(save_warning) and read_menu(tab) == "100"
  play(tab, " A")
  expect progress(tab) == "Critic 2 of 5, 100, Total 100"
  tab.set_storage_full(false)
  play(tab, "B")
  expect not tab.is_visible(save_warning) and not asks_before_reloading(tab)
  expect plate_tabs(tab) == "Plate 1 2, Plate 2 29, Plate 3" and read_menu(tab) == "100"
}

test "the browser asks before an unsaved plate is lost, and the saved ones come back" {
  set_time_limit(120s)
  tab = start_season()
  play(tab, "A")
  tab.set_storage_full(true)
  play(tab, "B")
  expect asks_before_reloading(tab) and plate_tabs(tab) == "Plate 1 25, Plate 2"
}

test "the warning stays until trying again has saved the plate" {
  set_time_limit(120s)
  tab = start_season()
  tab.set_storage_full(true)
  play(tab, "A")
  tab.click("Try again")
  expect tab.is_visible(save_warning)
  tab.set_storage_full(false)
  tab.click("Try again")
  expect not tab.is_visible(save_warning) and not asks_before_reloading(tab)
  expect plate_tabs(tab) == "Plate 1 25, Plate 2"
}

test "a warning that's been dismissed comes back with the next plate that can't be saved" {
  set_time_limit(120s)
  tab = open_table()
  tab.set_storage_full(true)
  serve_perfect_at_table_8(tab)
  tab.click("Dismiss")
  expect not tab.is_visible(save_warning)
  tab.click("Start a season")
  expect tab.is_visible(save_warning)
  tab.click("Dismiss")
  expect not tab.is_visible(save_warning)
  play(tab, "A")
  expect tab.is_visible(save_warning)
}

test "the dishes of a season that was never saved stay on the menu after it" {
  set_time_limit(120s)
  tab = open_table()
  tab.set_storage_full(true)
  tab.click("Start a season")
  serve_perfect_at_table_8(tab)
  give_up(tab)
  tab.click("Start a season")
  expect read_menu(tab) == "100"
  expect tab.screen().split_text(save_warning).size == 2
}

const beaten = "Another tab served first."

// test/saved_season.py has them serve at the very same instant.
test "if two tabs serve the same attempt, one plate counts, and the other tab says so" {
  set_time_limit(180s)
  first = start_season()
  play(first, "AA")
  tabs = [first, open_page("/")]
  for tab in tabs { tab.click("Plate it again") }
  make(tabs[0], 'A')
  make(tabs[1], 'B')
  (winner, score) = each((0, "25"), (1, "76"))
  for i in [winner, 1 - winner] { tabs[i].press("s") }
  expect tabs[1 - winner].is_visible(beaten) and not tabs[winner].is_visible(beaten)
  for tab in tabs {
    for _ in 0..2 {
      expect plate_tabs(tab) == "Plate 1 25, Plate 2 25, Plate 3 {score}, The secret"
      expect read_menu(tab) == score and not asks_before_reloading(tab)
    }
  }
}

test "the line on going backward follows the plates that count, when another tab's are saved" {
  set_time_limit(120s)
  tab = resume("B")
  tab.set_storage_full(true)
  play(tab, "A")
  expect tab.texts(css("#setback")) == ["You've gone backward on balance, from 40 marks to 0."]
  tab.set_storage_full(false)
  (saved, lines): (Text, List<Text>) =
    each(("BC", ["You've gone backward on balance, from 40 marks to 2."]), ("BB", []), ("BCA ", []))

  tab.store_file("season", text_of(season_of(saved)))
  expect tab.is_visible(beaten) and tab.texts(css("#setback")) == lines
}

test "a plate that wasn't saved gives way to another tab's, and so does its dish" {
  set_time_limit(180s)
  tab = resume("AA")
  tab.set_storage_full(true)
  play(tab, "B")
  expect read_menu(tab) == "76"
  tab.set_storage_full(false)
  tab.store_file("season", text_of(season_of("AAA")))
  expect tab.is_visible(beaten) and plate_tabs(tab).ends_with("Plate 3 25, The secret")
  expect read_menu(tab) == "25" and not asks_before_reloading(tab) and read_menu(tab) == "25"
}

test "a tab that's behind catches up, and keeps its sauce if there's a plate left" {
  set_time_limit(180s)
  (first, second) = (start_season(), open_page("/"))
  dollop(second, 0.0, 90.0)
  play(first, "A")
  expect second.is_visible(beaten) and second.texts(css("#score")) == ["25"]
  second.click("Dismiss")
  second.click("Plate it again")
  expect spoonfuls(second) == "5 spoonfuls left"
  second.click("Wipe")
  play(first, "BA ")
  expect progress(second) == "Critic 2 of 5, 76, Total 76" and plate_tabs(second) == "Plate 1"
  expect read_menu(second) == "76" and not second.is_visible(beaten)
}

test "a season in another tab doesn't interrupt a lone sitting" {
  set_time_limit(180s)
  lone = open_page("/")
  critic = lone.texts(css("h2"))
  expect lone.is_visible("Start a season")
  other = start_season()
  play(other, "A")
  expect lone.texts(css("h2")) == critic and plate_tabs(lone) == "Plate 1"
  expect progress(lone) == "Your season is waiting." and not lone.is_visible("Start a season")
}

test "giving up leaves the critic in both tabs, and a plate that they share is listed once" {
  set_time_limit(180s)
  tabs = [resume("BA"), open_page("/")]
  give_up(tabs[0])
  for tab in tabs {
    expect progress(tab) == "" and plate_tabs(tab) == "Plate 1 76, Plate 2 25, Plate 3"
  }

  for tab in tabs { play(tab, "A") }
  for tab in tabs { expect read_menu(tab) == "76" }
}

test "a yes to giving up doesn't end a season that's since been replaced, or earned its verdict" {
  set_time_limit(120s)
  (plates, id, critic) = each(("A", "summer", 1), ("S S S S S", "spring", 5))
  tab = resume("")
  tab.click("Give up the season")
  tab.store_file("season", text_of(season_of(plates, id: id)))
  tab.click("Give up")
  expect progress(tab).starts_with("Critic {critic} of 5")
}

const unreadable = "The saved season couldn't be read."

// test/cleared_data.py has the browser clear all of the site's data.
fn lose_season(tab: BrowserTab, is_damaged: Bool) {
  bytes = (tab.stored_file("season") else panic("no season is saved")).body
  tab.store_file("season", if is_damaged { bytes[..bytes.size / 2] } else { none })
}

test "a tab goes on with a season whose saved copy is removed or damaged, and saves it again" {
  set_time_limit(120s)
  tab = resume("ABA A")
  lose_season(tab, each(false, true))
  play(tab, "B")
  for either in [tab, open_page("/")] {
    expect progress(either) == "Critic 2 of 5, 76, Total 76" and not either.is_visible(unreadable)
    expect plate_tabs(either) == "Plate 1 2, Plate 2 29, Plate 3" and read_menu(either) == "76"
  }
}

test "a season that was given up isn't brought back, and its damage is reported" {
  set_time_limit(120s)
  (tab, is_damaged) = (resume("A"), each(false, true))
  give_up(tab)
  lose_season(tab, is_damaged)
  play(tab, "B")
  for either in [tab, open_page("/")] {
    expect progress(either) == if is_damaged { unreadable } else { "" }
  }
}

test "if a lost season can't be saved again, play goes on with a warning until it can" {
  set_time_limit(120s)
  tab = resume("A")
  tab.set_storage_full(true)
  lose_season(tab, false)
  expect tab.is_visible(save_warning) and progress(tab) == "Critic 1 of 5, Total 0"
  tab.set_storage_full(false)
  tab.click("Try again")
  expect not asks_before_reloading(tab) and plate_tabs(tab) == "Plate 1 25, Plate 2"
}

test "two tabs that both have a lost season save one copy, and it allows no fourth plate" {
  set_time_limit(180s)
  tabs = [resume("AB"), open_page("/")]
  lose_season(tabs[0], each(false, true))
  play(tabs[1], "A")
  lose_season(tabs[1], true)
  for tab in tabs {
    expect not asks_before_reloading(tab) and read_menu(tab) == "76"
    expect plate_tabs(tab) == "Plate 1 25, Plate 2 76, Plate 3 25, The secret"
  }
}
