import test_tabs { BrowserTab, css, open_blank_tab }
import ../old_saves { damaged_dish, old_dish, old_menu }
import ../playing {
  menu_notes, menu_scores, open_table, play, save_warning, scores_after_reload,
  serve_perfect_at_table_8, visit,
}

with test_tabs

fn open_with_old_menu(dishes: [Text]) -> BrowserTab {
  tab = open_blank_tab()
  tab.store(:local, "menu", old_menu(dishes))
  visit(tab, "/?table=8")
  tab
}

test "a damaged dish hides only itself, and is still there after the next save" {
  set_time_limit(120s)
  tab = open_with_old_menu([old_dish(90), damaged_dish, old_dish(70)])
  tab.click("Menu")
  expect menu_scores(tab) == "90 70" and menu_notes(tab) == ["1 saved dish couldn't be read."]
  tab.click("Close")
  play(tab, "AAA")
  expect scores_after_reload(tab) == "25 90 70"
    and menu_notes(tab) == ["1 saved dish couldn't be read."]
  expect (tab.stored(:local, "menu") else "").contains(damaged_dish)
}

// Each dish's score and critic. An old dish's critic is named after their table.
fn rows(tab: BrowserTab) -> Text { tab.texts(css(".menu-card :is(h3 b, cite)")).join(" ") }

test "an old menu carries over once, in its order of age, however many tabs open it" {
  set_time_limit(120s)
  first =
    open_with_old_menu([old_dish(50), old_dish(90, table: 1), old_dish(30), old_dish(90, table: 2)])
  first.click("Menu")
  carried_over = "50 Critic 8 90 Critic 1 90 Critic 2 30 Critic 8"
  expect rows(first) == carried_over
  second = open_table()
  for tab in [first, second] {
    tab.reload()
    tab.click("Menu")
    expect rows(tab) == carried_over
  }

  second.click("Close")
  play(second, "ABC")
  second.click("See the menu")
  for tab in [first, second] {
    expect rows(tab) == "76 Ignatius Bitterling 90 Critic 1 90 Critic 2 50 Critic 8 30 Critic 8"
  }
}

test "a move that fails loses nothing, and is made at the next visit" {
  set_time_limit(120s)
  tab = open_blank_tab()
  tab.store(:local, "menu", old_menu([old_dish(90), old_dish(70)]))
  tab.set_storage_full(true)
  visit(tab, "/?table=8")
  tab.click("Menu")
  expect menu_scores(tab) == "90 70"
  expect not tab.is_visible(save_warning)
  tab.set_storage_full(false)
  for _ in 0..2 { expect scores_after_reload(tab) == "90 70" }

  // They no longer depend on the old text.
  tab.store(:local, "menu", none)
  expect scores_after_reload(tab) == "90 70"
}

test "a menu of damaged dishes counts them, and doesn't say that there's nothing" {
  tab = open_with_old_menu([damaged_dish, damaged_dish])
  tab.click("Menu")
  expect menu_scores(tab) == "" and menu_notes(tab) == ["2 saved dishes couldn't be read."]
}

test "a dish that's damaged after its move isn't written over" {
  tab = open_with_old_menu([old_dish(90), old_dish(70)])
  key = "old-dishes/292655080-1"
  expect tab.stored_file(key) is not none
  tab.store_file(key, damaged_dish)
  expect scores_after_reload(tab) == "90" and menu_notes(tab) == ["1 saved dish couldn't be read."]
  expect tab.stored_file(key)?.text() == damaged_dish
}

test "a tab of the old page can still add a dish, but can't drop one" {
  set_time_limit(120s)
  tab = open_with_old_menu([old_dish(50), old_dish(30), old_dish(50)])
  serve_perfect_at_table_8(tab)
  tab.click("See the menu")
  tab.store(:local, "menu", old_menu([old_dish(5), old_dish(50), old_dish(50)]))
  expect menu_scores(tab) == "5 100 50 50 30" and scores_after_reload(tab) == "5 100 50 50 30"
}

test "the dishes that the old page set aside come back, as the oldest" {
  tab = open_blank_tab()
  tab.store(:local, "menu.unread", old_menu([old_dish(90, table: 2), damaged_dish, old_dish(70)]))
  tab.store(:local, "menu", old_menu([old_dish(25), old_dish(90, table: 1)]))
  visit(tab, "/?table=8")
  tab.click("Menu")
  expect rows(tab) == "25 Critic 8 90 Critic 1 90 Critic 2 70 Critic 8"
  expect menu_notes(tab) == ["1 saved dish couldn't be read."]
}
