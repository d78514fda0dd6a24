import test_tabs { css, role, wait }
import ./playing {
  asks_before_reloading, color_at, dollop, dollops, is_balsamic, is_bare, is_beetroot, is_saffron,
  menu_scores, open_table, plate_tabs, play, serve_perfect_at_table_8, six_places, spoonfuls, swipe,
}

with test_tabs

test "a review quotes the plate, puts the largest fault first, and adds up" {
  tab = open_table()
  expect tab.texts(css("h2")) == ["Ignatius Bitterling"]
  play(tab, "A")
  expect tab.texts(css(".finding")) == [
    "90 mm off center, toward 12 o'clock.",
    "0 mm of unbroken line.",
    "89% of the plate is bare.",
    "0 spots on the loose.",
  ]
  expect tab.texts(css(".order")) == ["Far more centered.", "Far longer.", "Far less bare plate."]
  expect tab.texts(css(".mark")) == ["0/40", "0/20", "0/15", "25/25"]
  expect tab.texts(css("#sum")) == ["0 + 0 + 0 + 25 ="] and tab.texts(css("#score")) == ["25"]
  expect tab.is_visible(role(:img, "Ignatius Bitterling, looking appalled"))
  expect tab.is_visible("“Kindly revise and resubmit.”")
}

// The critic at table 1 likes a balance of 44 to 58 mm (for 15 marks), 78 to 80% of the plate bare
// (20), 9 to 13 spots (40) and a sweep of 96 to 126 mm (25). This plate loses 15, 20, 24 and 24.
test "a spotless plate is mocked for having too few spots, and not too many" {
  tab = open_table(table: 1)
  tab.click("balsamic glaze")
  dollop(tab, -100.0, 0.0)
  tab.click("Serve")
  expect tab.texts(css(".words")) == [
    "0 spots on the loose. Tidiness is what people have instead of talent. Distinctly more spots.",
    "0 mm of unbroken line. It gives up just as it gets interesting. Far longer.",
    "89% of the plate is bare. One could park here. Far less bare plate.",
    "100 mm off center, toward 9 o'clock. I held on to the table, as a precaution."
      + " Far more centered.",
  ]
}

test "a dollop at the edge of the food isn't reviewed as a long sweep" {
  tab = open_table()

  // The beef's edge is a fraction of a millimeter to the right of this.
  dollop(tab, 20.0, 0.0)
  tab.click("Serve")
  finding = tab.texts(css(".finding", showing: "of unbroken line"))[0]
  length = finding.cut(' ').0.to_int() else panic("it has no number")
  expect length <= 3
}

test "a heap of sauce weighs no more than one dollop" {
  tab = open_table()
  tab.click("saffron cream")
  dollops(tab, List.filled(5, (-100.0, 0.0)) + [(100.0, 0.0)])
  tab.click("Serve")
  findings = tab.texts(css(".finding"))
  expect findings[0] == "0 mm off center." and findings.has("85% of the plate is bare.")
  expect tab.texts(css("#sum")) == ["12 + 0 + 0 + 25 ="] and tab.texts(css("#score")) == ["37"]
}

test "a ribbon with only its edge on the plate can be served, but has no sweep" {
  tab = open_table()
  swipe(tab, [(-40.0, -143.0), (40.0, -143.0)])
  tab.click("Serve")
  findings = tab.texts(css(".finding"))
  balance = findings[0].cut_text(" mm off center").0.to_int() else panic("it has no number")
  expect 130 <= balance <= 132 and findings.has("0 mm of unbroken line.")
  expect tab.texts(css("#score")) == ["25"]
}

test "all six spoonfuls are on show, and all six are reviewed" {
  set_time_limit(120s)
  tab = open_table()
  tab.click("balsamic glaze")
  dollops(tab, six_places)
  for (x, y) in six_places { expect is_balsamic(color_at(tab, x + 5.0, y + 5.0)) }
  tab.click("Serve")
  wait(200ms)
  for (x, y) in six_places { expect is_balsamic(color_at(tab, x + 5.0, y + 5.0)) }
  expect tab.texts(css(".finding")) == [
    "0 mm off center.",
    "0 mm of unbroken line.",
    "82% of the plate is bare.",
    "0 spots on the loose.",
  ]
  expect tab.texts(css("#sum")) == ["12 + 0 + 5 + 25 ="] and tab.texts(css("#score")) == ["42"]
}

test "a second plate starts clean, and is marked by the same tastes" {
  set_time_limit(120s)
  tab = open_table()
  play(tab, "A")
  tab.click("Plate it again")
  expect spoonfuls(tab) == "6 spoonfuls left" and is_bare(color_at(tab, 0.0, -90.0))
  play(tab, "B")
  expect tab.texts(css(".aspect")) == ["Longest sweep", "Empty space", "Balance", "Stray spots"]
  expect tab.texts(css(".mark")) == ["0/20", "11/15", "40/40", "25/25"]
  expect tab.texts(css("#score")) == ["76"]
  expect tab.is_visible(role(:img, "Ignatius Bitterling, looking grudging"))
  expect tab.is_visible("“You have one resubmission remaining.”")
}

test "after three plates there's no fourth, until the next critic" {
  set_time_limit(120s)
  tab = open_table()
  play(tab, "ABC")
  expect plate_tabs(tab) == "Plate 1 25, Plate 2 76, Plate 3 27, The secret"
  expect not tab.is_visible("Plate it again") and not tab.is_visible("Serve")
  dollop(tab, 70.0, -70.0)
  expect is_bare(color_at(tab, 70.0, -70.0))

  tab.click("Next critic")
  expect plate_tabs(tab) == "Plate 1" and not tab.is_visible("Table 8")
  expect not tab.address().contains("table")
  expect spoonfuls(tab) == "6 spoonfuls left"
}

test "a perfect second plate ends the sitting, and goes on the menu once" {
  set_time_limit(120s)
  tab = open_table()
  play(tab, "A")
  expect tab.count(css(".complaint")) == 3 and not tab.is_visible("Next critic")
  tab.click("Plate it again")
  serve_perfect_at_table_8(tab)
  expect tab.texts(css("#sum")) == ["40 + 15 + 25 + 20 ="] and tab.texts(css("#score")) == ["100"]
  expect tab.count(css(".complaint")) == 0 and tab.count(css(".order")) == 0
  expect tab.count(css("#legend")) == 0
  expect tab.is_visible(role(:img, "Ignatius Bitterling, looking smitten"))
  expect tab.is_visible("“This concludes the examination.”")
  expect plate_tabs(tab) == "Plate 1 25, Plate 2 100, The secret"

  // The first review demanded another plate, but going back to it doesn't give a third try.
  tab.click("Plate 1 25")
  expect tab.is_visible("Plate 2 goes on the menu.") and not tab.is_visible("Plate it again")
  dollop(tab, 70.0, 70.0)
  tab.press("s")
  expect plate_tabs(tab) == "Plate 1 25, Plate 2 100, The secret"

  tab.click("Next critic")
  expect plate_tabs(tab) == "Plate 1"
  tab.click("Menu")
  expect menu_scores(tab) == "100"
}

test "a perfect first plate ends the sitting at once" {
  set_time_limit(120s)
  tab = open_table()
  serve_perfect_at_table_8(tab)
  expect plate_tabs(tab) == "Plate 1 100, The secret"
  expect tab.is_visible("Plate 1 goes on the menu.") and not tab.is_visible("Plate it again")
  tab.click("See the menu")
  expect menu_scores(tab) == "100"
  expect tab.texts(css("blockquote")) == ["“Perfect. Tell no one I said so.” Ignatius Bitterling"]
}

test "a plate can't be served while it's bare, or while sauce is in the air" {
  tab = open_table()
  dollop(tab, -190.0, -100.0)
  expect spoonfuls(tab) == "5 spoonfuls left" and tab.is_disabled("Serve")
  dollop(tab, 0.0, -90.0)
  expect tab.is_enabled("Serve")
  tab.pointer_down()
  tab.pointer_up()
  expect tab.is_disabled("Serve")
  wait(2s)
  tab.double_click("Serve")
  expect tab.texts(role(:tab)).size == 2
}

test "looking back at a served plate changes neither it nor the one in the making" {
  set_time_limit(120s)
  tab = open_table()
  play(tab, "B")
  tab.click("Plate it again")
  tab.click("saffron cream")
  dollop(tab, 0.0, -90.0)
  tab.click("Plate 1 76")
  dollop(tab, 70.0, -70.0)
  expect is_beetroot(color_at(tab, -100.0, 15.0))
  expect not is_saffron(color_at(tab, 0.0, -90.0)) and not is_saffron(color_at(tab, 70.0, -70.0))
  tab.click("Plate 2")
  expect is_saffron(color_at(tab, 0.0, -90.0)) and spoonfuls(tab) == "5 spoonfuls left"
}

test "a table number that makes no sense still seats a critic" {
  tab = open_table(table: each(0, -4, 100_000))
  dollop(tab, 0.0, -100.0)
  expect tab.is_enabled("Serve")
}

test "a chef who misses with every spoonful is told what to do" {
  tab = open_table()
  dollops(tab, [(-190.0, -100.0); 6])
  expect tab.is_visible("Not a drop on the plate, chef") and tab.is_disabled("Serve")
  tab.click("Wipe")
  expect not tab.is_visible("Not a drop on the plate, chef") and plate_tabs(tab) == "Plate 1"
}

test "the browser asks before a reload throws away sauce or a served plate" {
  set_time_limit(120s)
  tab = open_table()
  play(tab, "B")
  expect asks_before_reloading(tab)
  dollop(tab, 0.0, -90.0)
  expect asks_before_reloading(tab)
}

test "it asks about a finished sitting only if its dish couldn't be saved" {
  set_time_limit(120s)
  is_full = each(false, true)
  tab = open_table()
  tab.set_storage_full(is_full)
  serve_perfect_at_table_8(tab)
  expect asks_before_reloading(tab) == is_full
}

test "it doesn't ask about a plate that's been wiped" {
  tab = open_table()
  dollop(tab, 0.0, -90.0)
  tab.click("Wipe")
  expect not asks_before_reloading(tab)
}
