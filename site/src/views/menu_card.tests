import test_tabs { BrowserTab, TestColor, css, role, wait }
import ../old_saves { old_dish, old_menu }
import ../playing {
  canvas, dollop, dollops, is_balsamic, is_bare, is_beetroot, menu_notes, menu_scores, open_table,
  plate_tabs, play, save_warning, serve_perfect_at_table_8, six_places,
}
import ../rules/critic { Critic }

with test_tabs

fn color_in_picture(tab: BrowserTab, x: F64, y: F64, row: Str = ".newest") -> TestColor {
  scale = tab.bounding_box(css("{row} canvas")).width / 310.0
  tab.color_at(css("{row} canvas"), (x + 155.0) * scale, (y + 151.0) * scale)
}

test "nothing goes on the menu until the critic has finished" {
  tab = open_table()
  play(tab, "A")
  tab.click("Menu")
  expect tab.has_text(role(:dialog), "Nothing yet") and tab.count(css("dialog li")) == 0
  expect not tab.is_visible("Seat the next critic")
  tab.press("escape")
  expect not tab.is_visible(role(:dialog))
}

test "the best plate, and not the last, goes on the menu once and stays there" {
  set_time_limit(120s)
  tab = open_table()
  play(tab, "ABC")
  expect tab.is_visible("Plate 2 goes on the menu.")
  tab.click("See the menu")
  tab.click("Close")
  tab.click("See the menu")
  tab.click("Seat the next critic")
  expect not tab.is_visible(role(:dialog)) and plate_tabs(tab) == "Plate 1"

  tab.reload()
  tab.click("Menu")
  wait(200ms)
  expect tab.texts(css(".dish")) == ["Fillet of beef"] and menu_scores(tab) == "76"
  expect tab.texts(css(".garnish")) == ["with beetroot purée"]
  expect tab.texts(css("blockquote")) == ["“A passable draft.” Ignatius Bitterling"]
  expect is_beetroot(color_in_picture(tab, -100.0, 0.0))
  expect is_bare(color_in_picture(tab, -48.0, 64.0)) and is_bare(color_in_picture(tab, 0.0, -90.0))
}

test "the menu quotes the best plate's own review, whichever plate that was" {
  set_time_limit(180s)
  (up_to_best, after_best, headline) = each(
    ("B", "CC", "“Accepted, with major revisions.”"),
    ("AB", "C", "“A passable draft.”"),
    ("ACB", "", "“Approximately dinner.”"),
  )

  tab = open_table()
  play(tab, up_to_best)
  expect tab.texts(css("#headline")) == [headline]
  play(tab, after_best)
  tab.click("See the menu")
  expect menu_scores(tab) == "76"
  expect tab.texts(css("blockquote")) == ["{headline} Ignatius Bitterling"]
}

test "a dish is pictured with all six of its spoonfuls" {
  set_time_limit(120s)
  tab = open_table()
  play(tab, "AA")
  tab.click("Plate it again")
  dollops(tab, six_places)
  tab.click("Serve")
  tab.reload()
  tab.click("Menu")
  wait(200ms)
  expect menu_scores(tab) == "42"
  for (x, y) in six_places { expect is_balsamic(color_in_picture(tab, x + 5.0, y + 5.0)) }
}

test "a dish from another tab joins a menu that's open, with its own picture" {
  set_time_limit(120s)
  (first, second) = (open_table(), open_table())
  play(first, "ABC")
  first.click("See the menu")
  play(second, "AAA")
  wait(200ms)
  expect menu_scores(first) == "25 76"
  expect is_bare(color_in_picture(first, -100.0, 0.0))
  expect not is_bare(color_in_picture(first, 0.0, -90.0))
}

test "two tabs that finish at the same moment each add their dish" {
  set_time_limit(120s)
  tabs = [open_table(), open_table(table: 1)]
  for attempt in 0..3 {
    for tab in tabs {
      if attempt > 0 { tab.click("Plate it again") }
      dollop(tab, 0.0, -90.0)
    }

    for tab in tabs { tab.press("s") }
  }

  for tab in tabs {
    tab.click("See the menu")
    expect tab.texts(css(".menu-card cite")) == [Critic(1).name, "Ignatius Bitterling"]
  }
}

test "a dish that the browser won't save is still shown, with a warning" {
  set_time_limit(120s)
  tab = open_table()
  tab.set_storage_full(true)
  serve_perfect_at_table_8(tab)
  expect tab.is_visible(save_warning)
  tab.click("See the menu")
  expect menu_scores(tab) == "100"
}

test "under the latest dish, the menu goes by score" {
  tab = open_table()
  scores = [50, 61, 72, 83, 30, 94, 55, 66, 77, 88, 99, 40]
  tab.store(:local, "menu", old_menu(scores.map(score => old_dish(score))))
  tab.click("Menu")
  expect menu_scores(tab) == "50 99 94 88 83 77 72 66 61 55 40 30"
}

test "a poor dish joins twelve perfect ones, and displaces none" {
  set_time_limit(120s)
  tab = open_table()
  tab.store(:local, "menu", old_menu(List.filled(12, old_dish(100))))
  play(tab, "AAA")
  tab.reload()
  tab.click("Menu")
  expect menu_scores(tab) == "25" + " 100".repeat(12)
  expect tab.has_text(css(".newest"), "Chef's latest") and tab.texts(css(".newest h3 b")) == ["25"]
  expect tab.count(css(".menu-card .aside")) == 0
}

test "a menu of 200 lists them all, and paints a picture only once it's scrolled to" {
  set_time_limit(120s)
  tab = open_table()
  tab.store(:local, "menu", old_menu(List.filled_by(200, i => old_dish(i / 2))))
  tab.click("Menu")
  wait(200ms)
  last = ".menu-card li:last-child"
  expect tab.count(css(".menu-card li")) == 200 and is_beetroot(color_in_picture(tab, 0.0, -80.0))
  expect color_in_picture(tab, 0.0, -80.0, row: last).a == 0
  tab.scroll_by(css(".newest"), 0.0, 100_000.0)
  wait(200ms)
  expect is_beetroot(color_in_picture(tab, 0.0, -80.0, row: last))
}

test "a damaged menu doesn't stop the game" {
  tab = open_table()
  tab.store(:local, "menu", `{"listings":[{"score":"high"}]}`)
  tab.reload()
  tab.click("Menu")
  expect menu_notes(tab) == ["1 saved dish couldn't be read."]
}
