import test_tabs { BoundingBox, BrowserTab, css, wait }
import ../playing { dollop, is_inside, open_table, play, resume, start_season }

with test_tabs

// The parts of a review that are wanted at a glance, but are cut off or covered.
fn hidden_parts(tab: BrowserTab, width: Int, height: Int) -> List<Text> {
  window = BoundingBox { x: 0.0, y: 0.0, width: F64(width), height: F64(height) }
  (sheet, footer) = (tab.bounding_box(css(".sheet")), tab.bounding_box(css(".sheet footer")))
  var hidden = List<Text>()
  var parts: List<Text> = [
    "#headline",
    ".sheet li:first-child",
    "#sum",
    "#score",
    ".sheet footer button",
  ]
  if tab.count(css("#setback")) > 0 { parts.push("#setback") }
  for part in parts {
    for box in tab.bounding_boxes(css(part)) {
      is_covered = box.overlaps(footer) and not part.contains("footer")
      if is_covered or not is_inside(box, sheet) or not is_inside(box, window) { hidden.push(part) }
    }
  }

  if not is_inside(
    tab.bounding_box(css(".sheet li:first-child")),
    tab.bounding_box(css(".sheet ol")),
  ) {
    hidden.push("the first remark, within its list")
  }

  hidden
}

test "on a laptop, the third review shows its first remark, its sum and its buttons" {
  set_time_limit(120s)
  (width, height) = each((1366, 650), (1280, 600))
  tab = open_table()
  tab.resize(width, height)
  wait(200ms)
  play(tab, "ABC")
  expect tab.texts(css(".sheet li:first-child .aspect")) == ["Balance"]
  expect tab.texts(css("#sum")) == ["2 + 0 + 0 + 25 ="] and tab.texts(css("#score")) == ["27"]
  expect tab.texts(css(".sheet footer button")) == ["Next critic", "See the menu"]
  expect hidden_parts(tab, width, height) == []
}

// These critics have the longest names and papers, and there's one of each manner.
test "every review opens in full view in a wide window, however the last one was scrolled" {
  set_time_limit(180s)
  tab = open_table(table: each(204, 103, 644))
  tab.resize(1280, 600)
  wait(200ms)
  for attempt in 0..3 {
    if attempt > 0 { tab.click("Plate it again") }
    dollop(tab, 0.0, -110.0)
    tab.click("Serve")
    expect hidden_parts(tab, 1280, 600) == []
  }

  for (width, height) in [(1280, 600), (1280, 1200), (1440, 700), (2560, 600)] {
    tab.resize(width, height)
    for plate in 1..=3 {
      tab.scroll_by(css(".sheet li:first-child"), 0.0, 1000.0)
      wait(200ms)
      tab.click(css("[role=tab]", showing: "Plate {plate}"))
      expect hidden_parts(tab, width, height) == []
    }
  }
}

test "on a laptop, a season takes no room from a review" {
  set_time_limit(120s)
  lone = open_table(table: 33)
  lone.resize(1280, 600)
  wait(200ms)
  play(lone, "AAA")
  tab = resume("S S S S AAA")
  tab.resize(1280, 600)
  expect tab.is_visible("The verdict") and hidden_parts(tab, 1280, 600) == []
  for part in [".sheet ol", ".stage", ".station"] {
    expect tab.bounding_box(css(part)) == lone.bounding_box(css(part))
  }
}

// The score on show, and then its line on going backward if it has one.
fn told(tab: BrowserTab) -> Text { tab.texts(css("#score, #setback")).join(" ") }

test "each review says if a mark fell since the plate before, and says the same when reopened" {
  set_time_limit(120s)
  (table, plates, reviews): (Int, Text, List<Text>) = each(
    (8, "ABC", ["25", "76", "27 You've gone backward on balance, from 40 marks to 2."]),
    (8, "BAC", ["76", "25 You've gone backward on balance, from 40 marks to 0.", "27"]),
    (51, "AB", ["44", "54 You've gone backward on empty space, from 25 marks to 15."]),
    (12, "BA", ["61", "22 You've gone backward on empty space, from 25 marks to 0."]),
    (2075, "BA", ["54", "14 You've gone backward on balance, from 20 marks to 0."]),
    (1083, "CAA", ["20", "19 You've gone backward on balance, from 1 mark to 0.", "19"]),
  )

  tab = open_table(table: table)
  for i, review in reviews {
    play(tab, plates[i..i + 1])
    expect told(tab) == review
  }

  for i, review in reviews {
    tab.click(css("[role=tab]", showing: "Plate {i + 1}"))
    expect told(tab) == review
  }
}

test "the largest fault is still mentioned first, when it isn't the mark that fell" {
  set_time_limit(120s)
  tab = open_table(table: 204)
  play(tab, "BA")
  expect tab.texts(css(".sheet :is(li:first-child .aspect, #setback)"))
    == ["Stray spots", "You've gone backward on balance, from 25 marks to 0."]
  expect tab.bounding_box(css(".sheet li:first-child")).y < tab.bounding_box(css("#setback")).y
}

test "the line is in full view on resuming a season, and the next critic starts afresh" {
  set_time_limit(120s)
  tab = start_season()
  tab.resize(1280, 600)
  wait(200ms)
  play(tab, "BC")
  tab.reload()
  wait(200ms)
  expect told(tab) == "27 You've gone backward on balance, from 40 marks to 2."
  expect hidden_parts(tab, 1280, 600) == []
  play(tab, "A")
  expect told(tab) == "25 You've gone backward on balance, from 2 marks to 0."
  expect hidden_parts(tab, 1280, 600) == []
  play(tab, " A")
  expect told(tab) == "2"
}

// These are the critics with the longest names, and a third review has the tallest footer.
test "the line leaves the rest of a review in full view, in any wide window" {
  set_time_limit(180s)
  tab = open_table(table: each(204, 103, 644))
  play(tab, "ABA")
  expect tab.count(css("#setback")) == 1
  for (width, height) in [(1280, 600), (1280, 1200), (1440, 700), (2560, 600)] {
    tab.resize(width, height)
    expect hidden_parts(tab, width, height) == []
  }
}

// Turns the wheel a notch at a time, from the top of the review, until nothing cuts the part off.
fn can_scroll_to(tab: BrowserTab, part: Str, window: BoundingBox) -> Bool {
  for notch in List.filled(3, -1000.0) + List.filled(40, 20.0) {
    (box, sheet) = (tab.bounding_box(css(part)), tab.bounding_box(css(".sheet article")))
    frame = if part.contains("li:") { tab.bounding_box(css(".sheet ol")) } else { sheet }
    is_covered =
      box.overlaps(tab.bounding_box(css(".sheet footer"))) and not part.contains("footer")
    if [frame, sheet, window].all(outer => is_inside(box, outer)) and not is_covered { return true }
    tab.scroll_by(css(".sheet ol"), 0.0, notch)
    wait(200ms)
  }

  false
}

test "in a short window, all of a review can be scrolled into view, and each remark chosen" {
  set_time_limit(180s)
  tab = open_table(table: 17)
  play(tab, "ABC")
  expect tab.texts(css(".tab-score")) == ["0", "44", "3"]
  expect tab.texts(css("#sum")) == ["0 + 0 + 0 + 3 ="]
  expect told(tab) == "3 You've gone backward on empty space, from 30 marks to 0."
  for (width, height) in [(1093, 500), (961, 500), (897, 513), (1097, 540)] {
    tab.resize(width, height)
    window = BoundingBox { x: 0.0, y: 0.0, width: F64(width), height: F64(height) }
    for i in reverse 1..=4 {
      remark = ".sheet li:nth-child({i})"
      expect can_scroll_to(tab, remark, window)
      tab.click(css("{remark} button"))
      expect tab.attribute(css("{remark} button"), "aria-pressed") == "true"
    }

    for part in [".total", "#setback", ".sheet footer .row"] {
      expect can_scroll_to(tab, part, window)
    }
  }
}
