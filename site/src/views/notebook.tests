import test_tabs { BrowserTab, css, wait }
import ../playing { color_at, dollops, is_bare, make, open_table, play, serve_perfect_at_table_8 }
import ../rules/critic { Critic }

with test_tabs

// Where the middle of a part is on its gauge, if the gauge runs from 0 to `full_scale`.
fn place_on_gauge(tab: BrowserTab, gauge: Str, part: Str, full_scale: F64) -> F64 {
  track = tab.bounding_box(css("#gauge-{gauge} .track"))
  box = tab.bounding_box(css("#gauge-{gauge} {part}"))
  (box.x + box.width / 2.0 - track.x) / track.width * full_scale
}

// In millimeters.
fn balance_at(tab: BrowserTab, part: Str) -> F64 { place_on_gauge(tab, "balance", part, 140.0) }

test "the gauges follow the plate in the making, and give no secret away" {
  tab = open_table()
  expect tab.texts(css("#obsession")) == ["balance"]
  expect tab.texts(css(".note")) == List.filled(4, "No idea yet")
  make(tab, 'A')
  expect tab.texts(css(".now")) == ["Now 90 mm", "Now 89%", "Now 0 spots", "Now 0 mm"]
  expect balance_at(tab, ".needle").is_near(90.0, 2.0)
  expect tab.count(css(".zone")) == 0
  tab.click("Wipe")
  expect tab.count(css(".needle")) == 0
}

test "a perfect plate's pin is in the green on every gauge" {
  set_time_limit(120s)
  tab = open_table()
  serve_perfect_at_table_8(tab)
  tab.click("The secret")

  // The likings are centered on 35 mm of 140, 76% in 60 to 95, 1 spot of 80 and 161 mm of 350.
  // These are their percentages.
  for (gauge, middle) in [("balance", 25.0), ("space", 45.7), ("spots", 1.25), ("sweep", 46.0)] {
    expect place_on_gauge(tab, gauge, ".wanted", 100.0).is_near(middle, 1.5)
    green = tab.bounding_box(css("#gauge-{gauge} .wanted"))
    pin = tab.bounding_box(css("#gauge-{gauge} .pin"))
    expect green.x - 1.0 <= pin.x + pin.width / 2.0 <= green.x + green.width + 1.0
  }

  expect tab.count(css(".pin")) == 4 and tab.count(css(".pin.missed")) == 0
}

test "the notes gather what each review gave away" {
  set_time_limit(120s)
  tab = open_table()
  play(tab, "A")
  tab.click("Plate it again")
  expect tab.texts(css(".note"))
    == ["Wants under 90 mm", "Wants under 89%", "Liked 0 spots", "Wants more than 0 mm"]
  expect balance_at(tab, ".wrong").is_near(115.0, 2.0)
  expect balance_at(tab, ".pin.missed").is_near(90.0, 2.0)

  play(tab, "B")
  tab.click("Plate it again")
  expect tab.texts(css(".note"))
    == ["Liked 33 mm", "Wants under 79%", "Liked 0 spots", "Wants more than 0 mm"]
  expect tab.has_text(css(".lead"), "1 plate left")
}

test "once the sitting is over, the critic's tastes and dream are shown" {
  set_time_limit(120s)
  tab = open_table()
  play(tab, "ABC")
  tab.click("The secret")
  wait(200ms)
  expect tab.texts(css(".note")) == [
    "28 to 42 mm, for 40 marks",
    "75 to 77%, for 15 marks",
    "0 to 2 spots, for 25 marks",
    "146 to 176 mm, for 20 marks",
  ]
  expect balance_at(tab, ".wanted").is_near(35.0, 2.0)
  for splash in Critic(8).dream.splashes {
    at = splash.strokes[0].dabs[0].at
    expect not is_bare(color_at(tab, at.x, at.y))
  }
}

test "a reading that was too low strikes out the start of its gauge" {
  tab = open_table()
  dollops(tab, [(0.0, -70.0), (0.0, 110.0)])
  tab.click("Serve")
  tab.click("Plate it again")
  expect tab.texts(css("#gauge-balance .note")) == ["Wants more than 20 mm"]
  expect balance_at(tab, ".wrong").is_near(10.0, 2.0)
  expect tab.has_text(css("#gauge-balance .pin"), "1")
}

test "the green zone of the critic who likes the most spots isn't cut short" {
  set_time_limit(120s)
  tab = open_table(table: 95_692)
  play(tab, "AAA")
  tab.click("The secret")
  expect tab.has_text(css("#gauge-spots .note"), "50 to 72 spots")

  // The gauge begins at no spots.
  track = tab.bounding_box(css("#gauge-spots .track"))
  green = tab.bounding_box(css("#gauge-spots .wanted"))
  expect ((green.x + green.width - track.x) / (green.x - track.x) * 50.0).is_near(72.0, 1.0)
}
