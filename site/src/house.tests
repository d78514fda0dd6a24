import test_tabs { BrowserTab, css, open_blank_tab, wait }
import ./old_saves { damaged_dish, old_dish, old_menu }
import ./playing { menu_scores, open_table, serve_100, serve_25_three_times }

with test_tabs

fn visit_table(tab: BrowserTab) {
  tab.visit("/?table=8")
  tab.set_frame_rate(10)
  wait(200ms)
}

fn open_with_old_menu(dishes: [Text]) -> BrowserTab {
  tab = open_blank_tab()
  tab.store(:local, "menu", old_menu(dishes))
  visit_table(tab)
  tab
}

// Reloads the page, and leaves its menu open.
fn scores_after_reload(tab: BrowserTab) -> Text {
  tab.reload()
  tab.click("Menu")
  menu_scores(tab)
}

fn notes(tab: BrowserTab) -> List<Text> { tab.texts(css(".menu-card .aside")) }

test "a damaged dish hides only itself, and is still there after the next save" {
  set_time_limit(120s)
  tab = open_with_old_menu([old_dish(90), damaged_dish, old_dish(70)])
  tab.click("Menu")
  expect menu_scores(tab) == "90 70" and notes(tab) == ["1 saved dish couldn't be read."]
  tab.click("Close")
  serve_25_three_times(tab)
  expect scores_after_reload(tab) == "25 90 70" and notes(tab) == ["1 saved dish couldn't be read."]
  expect (tab.stored(:local, "menu") else "").contains(damaged_dish)
}

// That's what a killed browser does, or a tab that saves before it has heard of this one's save.
test "a dish outlasts the loss of the latest writes to local storage" {
  set_time_limit(120s)
  tab = open_table()
  serve_100(tab)
  wait(1s)
  for key in tab.stored_keys(:local) { tab.store(:local, key, none) }
  expect scores_after_reload(tab) == "100"
}

// There are few of these, so that a menu often has two dishes that are just alike.
type OldDish = poor | fair | fair_elsewhere | damaged
type OldDishes = List<OldDish> where it.size <= 12

fn OldDish.text(self) -> Text {
  match self {
    :poor => old_dish(30)
    :fair => old_dish(60)
    :fair_elsewhere => old_dish(60, table: 2)
    :damaged => damaged_dish
  }
}

table row_for(dish: OldDish) -> Str {
  :poor           => "30 Critic 8"
  :fair           => "60 Critic 8"
  :fair_elsewhere => "60 Critic 2"
  :damaged        => ""
}

test "any old menu shows each sound dish once, and counts the rest" (dishes: OldDishes) {
  set_time_limit(120s)
  sound = dishes.filter(dish => dish != :damaged)
  (latest, others) = (sound[..min(1, sound.size)], sound[min(1, sound.size)..])
  ranked = latest + others.filter(dish => dish != :poor) + others.filter(dish => dish == :poor)
  damaged = dishes.size - sound.size

  tab = open_with_old_menu(dishes.map(dish => dish.text()))
  tab.reload()
  tab.click("Menu")
  expect tab.texts(css(".menu-card :is(h3 b, cite)")).join(" ")
    == ranked.map(dish => row_for(dish)).join(" ")
  if damaged > 0 {
    expect notes(tab) == ["{damaged.with_noun("saved dish", "saved dishes")} couldn't be read."]
  } else {
    expect tab.has_text(css(".menu-card"), "Nothing yet") == dishes.is_empty()
  }
}
