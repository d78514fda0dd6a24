import json
import test_tabs { css, wait }
import ../old_saves { damaged_dish }
import ../playing {
  make, menu_notes, open_table, play, scores_after_reload, serve_perfect_at_table_8,
}
import ../rules/helpers { pool_on }
import ../rules/menu { Listing }

with test_tabs

// That's what a killed browser does, or a tab that saves before it has heard of this one's save.
test "a dish outlasts the loss of the latest writes to local storage" {
  set_time_limit(120s)
  tab = open_table()
  serve_perfect_at_table_8(tab)
  wait(1s)
  for key in tab.stored_keys(:local) { tab.store(:local, key, none) }
  expect scores_after_reload(tab) == "100"
}

test "two tabs that serve their third plates together each keep their dish" {
  set_time_limit(180s)
  tabs = [open_table(), open_table()]
  for tab in tabs {
    play(tab, "AA")
    tab.click("Plate it again")
  }

  make(tabs[0], 'A')
  make(tabs[1], 'B')
  for tab in tabs { tab.press("s") }
  for tab in tabs { expect scores_after_reload(tab) == "76 25" }
}

fn saved_dish(id: Str, score: Size, added: Int) -> Text {
  listing = Listing { plating: pool_on(:beef), score, table_number: 1, critic: id, quote: "No." }
  json.encode(SavedDish(id, listing, added))
}

test "a damaged record hides only itself, and is left as it is" {
  set_time_limit(120s)
  tab = open_table()
  tab.store_file("dishes/a", saved_dish("a", 70, 1))
  tab.store_file("dishes/b", damaged_dish)
  tab.store_file("dishes/c", saved_dish("c", 90, 3))
  serve_perfect_at_table_8(tab)
  expect scores_after_reload(tab) == "100 90 70"
  expect menu_notes(tab) == ["1 saved dish couldn't be read."]
  expect tab.stored_file("dishes/b")?.text() == damaged_dish
}

test "a new dish is the latest, even if the clock has been set back since the last" {
  set_time_limit(120s)
  tab = open_table()
  tab.store_file("dishes/a", saved_dish("a", 70, (Clock.now() + 24h).ms()))
  serve_perfect_at_table_8(tab)
  expect scores_after_reload(tab) == "100 70"
}

test "a dish that couldn't be saved is saved with the next one" {
  set_time_limit(120s)
  tab = open_table()
  tab.set_storage_full(true)
  serve_perfect_at_table_8(tab)
  tab.set_storage_full(false)
  tab.click("Next critic")
  play(tab, "AAA")
  expect scores_after_reload(tab).ends_with(" 100") and tab.count(css(".menu-card li")) == 2
}
