import test_tabs { BrowserTab, css, role, wait }
import ../playing {
  color_at, dollop, dollops, is_bare, is_beetroot, is_pencil, is_saffron, move_to, open_table,
  pixel_at, play, swipe,
}
import ../rules/helpers { recipe }

with test_tabs

fn choose_remark(tab: BrowserTab, label: Str) {
  tab.click(css(".remark", showing: label))
  wait(200ms)
}

test "a review opens with its largest fault drawn on the plate, which can be put away" {
  tab = open_table()
  play(tab, "A")
  expect tab.has_text(css("#legend"), "center of weight: 90 mm.")
  expect is_pencil(color_at(tab, 2.0, -90.0)) and is_pencil(color_at(tab, 0.0, -60.0))
  choose_remark(tab, "Balance")
  expect tab.count(css("#legend")) == 0 and is_bare(color_at(tab, 0.0, -60.0))
}

test "the hatching covers the bare plate, and not the sauce" {
  tab = open_table()
  play(tab, "B")
  expect is_bare(color_at(tab, 0.0, -90.0))
  choose_remark(tab, "Empty space")
  expect tab.has_text(css("#legend"), "hatched in blue: 79%.")
  expect not is_bare(color_at(tab, 0.0, -90.0)) and is_beetroot(color_at(tab, -100.0, 0.0))
}

test "the line is drawn on the longest sweep, and not on a shorter one" {
  tab = open_table()
  tab.click("balsamic glaze")
  swipe(tab, [(-40.0, 100.0), (40.0, 100.0)])
  swipe(tab, [(-80.0, -90.0), (80.0, -90.0)])
  tab.click("Serve")
  choose_remark(tab, "Longest sweep")
  expect is_pencil(color_at(tab, -20.0, -90.0)) and not is_pencil(color_at(tab, -10.0, 100.0))

  // Surface tension draws the ends in a little from the 160 mm that was swiped.
  length = tab.texts(css("#legend"))[0].words().list()[7].to_int() else 0
  expect 135 <= length <= 160
}

test "a scribble's sweep is as long as the line that's drawn on it" {
  set_time_limit(120s)
  tab = open_table()
  swipe(tab, [(-40.0, -95.0), (20.0, -95.0), (-40.0, -95.0), (20.0, -95.0)])
  tab.click("Serve")
  choose_remark(tab, "Longest sweep")
  drawn =
    List.filled_by(60, i => F64(i * 2 - 70)).count(x => is_pencil(color_at(tab, x, -95.0))) * 2
  length = tab.texts(css("#legend"))[0].words().list()[7].to_int() else panic("it has no number")
  expect length >= 30 and (drawn - length).abs() <= 4
}

// If it's the largest fault, it's chosen already.
fn choose_sweep(tab: BrowserTab) {
  if not tab.has_text(css("#legend"), "strand") { choose_remark(tab, "Longest sweep") }
}

fn sweep_in_notes(tab: BrowserTab) -> Int {
  tab.texts(css("#gauge-sweep .now"))[0].words().list()[1].to_int() else panic("it has no number")
}

// A ribbon may break by chance, so this flings it again until the notes give it a length that's
// wanted. Then it serves that one, and chooses the remark on its sweep.
fn serve_ribbon(tab: BrowserTab, path: [(F64, F64)], least: Int, most: Int) {
  for attempt in 0..10 {
    if attempt > 0 { tab.click("Wipe") }
    swipe(tab, path)
    if least <= sweep_in_notes(tab) <= most { break }
  }

  length = sweep_in_notes(tab)
  expect least <= length <= most
  tab.click("Serve")
  choose_sweep(tab)
  expect tab.has_text(css("#legend"), "traced in blue: {length} mm.")
}

fn chosen(tab: BrowserTab, part: Str) -> Text {
  tab.texts(css(".remark[aria-pressed=true] {part}")).join("")
}

test "the line follows a ribbon round the tomato and the radish, from end to end" {
  set_time_limit(120s)
  tab = open_table(table: 17)
  serve_ribbon(tab, [(-70.0, 40.0), (100.0, 40.0)], 160, 176)
  expect chosen(tab, ".mark") == "20/20" and tab.texts(css("#score")) == ["35"]
  for (x, y) in [(-58.0, 40.0), (-17.5, 53.5), (2.0, 40.0), (21.5, 31.5), (85.0, 40.0)] {
    expect is_pencil(color_at(tab, x, y))
  }
}

test "a ribbon that runs round the maki is too long for a critic who likes half of it" {
  set_time_limit(120s)
  tab = open_table(table: 9)
  serve_ribbon(tab, [(-90.0, -13.0), (90.0, -13.0)], 165, 185)
  expect chosen(tab, ".order").ends_with("shorter.")
}

test "a sweep that ends against the beef has an upright bar at each end" {
  set_time_limit(120s)
  tab = open_table()
  serve_ribbon(tab, [(-120.0, -8.0), (110.0, -8.0)], 51, 53)
  expect chosen(tab, ".mark") == "1/20"
  for x in [-106.3, -54.5] {
    expect is_pencil(color_at(tab, x, -13.0)) and is_pencil(color_at(tab, x, -3.0))
  }

  expect not is_pencil(color_at(tab, -111.0, -8.0)) and not is_pencil(color_at(tab, -50.0, -8.0))
}

// A dollop on the tomato runs off to its edge, and is smeared by a fraction of a millimeter.
test "a sweep of 0 mm has no line and no bars" {
  tab = open_table()
  places: List<(F64, F64)> = each(recipe('B').taps, [(42.0, -30.0)])
  dollops(tab, places)
  tab.click("Serve")
  choose_sweep(tab)
  expect tab.has_text(css("#legend"), "traced in blue: 0 mm.")
  expect (places + [(42.0, -34.5)]).all(((x, y)) => not is_pencil(color_at(tab, x, y)))
}

test "a stray spot is ringed, and a pool isn't" {
  tab = open_table()
  tab.click("basil oil")
  dollop(tab, -80.0, 60.0)

  // This pool has a radius of 14 mm, and only a sliver of it, about 50 mm², is on the plate.
  dollop(tab, 0.0, -150.0)
  tab.click("Serve")
  choose_remark(tab, "Stray spots")
  expect tab.has_text(css("#legend"), "ringed in blue: 1 spot.")
  expect [-132.0, -131.0, -130.0, -129.0].any(y => is_pencil(color_at(tab, 0.0, y)))
  expect not [-64.0, -63.0, -62.0, -61.0].any(x => is_pencil(color_at(tab, x, 60.0)))
}

fn is_beetroot_in_air(tab: BrowserTab, x: F64, y: F64) -> Bool {
  pixel = pixel_at(tab, x, y)
  is_beetroot(tab.color_at(css("#air"), pixel.x, pixel.y))
}

test "a spoonful is seen crossing the kitchen before it reaches the plate" {
  tab = open_table()
  expect is_beetroot_in_air(tab, 3.0, 198.0)
  move_to(tab, 0.0, -90.0)
  tab.pointer_down()
  tab.pointer_up()
  wait(400ms)
  expect List.filled_by(10, i => F64(i) * 10.0 - 20.0).any(y => is_beetroot_in_air(tab, 0.0, y))
  expect not is_beetroot_in_air(tab, 3.0, 198.0) and is_bare(color_at(tab, 0.0, -90.0))
  wait(1s)
  expect is_beetroot(color_at(tab, 0.0, -90.0)) and not is_beetroot_in_air(tab, 0.0, -90.0)
}

test "each served plate comes back with its own sauce, legend and reaction" {
  set_time_limit(120s)
  tab = open_table()
  play(tab, "ABC")
  wait(200ms)
  expect is_saffron(color_at(tab, -62.0, 64.0)) and tab.has_text(css("#legend"), ": 80 mm.")
  tab.click("Plate 2 76")
  choose_remark(tab, "Balance")
  expect is_beetroot(color_at(tab, -100.0, 15.0)) and is_bare(color_at(tab, -62.0, 64.0))
  expect tab.has_text(css("#legend"), ": 33 mm.")
  expect tab.is_visible(role(:img, "Ignatius Bitterling, looking grudging"))
}

test "sauce is painted at the size that it's measured" {
  tab = open_table()

  // A pool of 2,400 mm² has a radius of 27.6 mm.
  dollop(tab, 0.0, -90.0)
  expect is_beetroot(color_at(tab, -26.0, -90.0)) and is_bare(color_at(tab, -29.5, -90.0))
}
