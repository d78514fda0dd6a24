import test_tabs { BoundingBox, BrowserTab, css, open_blank_tab, wait }
import ./playing {
  canvas, dollop, dollops, is_inside, make, open_page, open_table, plate_tabs, play, resume, visit,
}
import ./rules/helpers { recipe }

with test_tabs

// Presses each key, and lets the sauce land before serving it.
fn cook_by_keys(tab: BrowserTab, keys: Str) {
  for key in keys.words() { tab.press(key) }
  wait(1500ms)
  tab.press("s")
}

test "the README's example plays as it's written" {
  set_time_limit(120s)
  tab = open_table()
  expect tab.texts(css("h2")) == ["Ignatius Bitterling"]
  for _ in 0..5 { tab.press("tab") }
  expect tab.is_focused(css(canvas))

  cook_by_keys(tab, "3 enter enter")
  expect tab.texts(css(".finding"))[0] == "90 mm off center, toward 9 o'clock."
  tab.click("Plate it again")
  cook_by_keys(tab, "1 enter enter {"right ".repeat(18)} 3 enter enter")
  tab.click("Plate it again")
  cook_by_keys(tab, "enter enter")
  expect plate_tabs(tab) == "Plate 1 25, Plate 2 65, Plate 3 25, The secret"
  expect tab.is_visible("You've gone backward on balance, from 40 marks to 0.")
  expect tab.is_visible("Plate 2 goes on the menu.")
  tab.click("The secret")
  expect tab.is_visible("28 to 42 mm, for 40 marks")
}

test "every screen fits a small phone" {
  set_time_limit(120s)
  tab = open_table()
  tab.resize(340, 700)
  expect not tab.overflows_horizontally(css("html"))
  play(tab, "ABC")
  expect not tab.overflows_horizontally(css("html"))
  tab.click("The secret")
  expect not tab.overflows_horizontally(css("html"))
  tab.click("See the menu")
  expect not tab.overflows_horizontally(css("dialog"))
}

test "clicking and typing at random breaks nothing" {
  set_time_limit(120s)
  open_page("/").run_random_steps(60)
}

// The parts that a chef needs while flinging, but that are off the screen or over the plate.
fn out_of_view(tab: BrowserTab, width: Int, height: Int) -> List<Text> {
  window = BoundingBox { x: 0.0, y: 0.0, width: F64(width), height: F64(height) }
  plate = tab.bounding_box(css("#plate"))
  var hidden = List<Text>()
  if not is_inside(plate, window) or min(plate.width, plate.height) < 300.0 { hidden.push("plate") }
  for part in [
    ".readings dt",
    ".readings dd",
    ".pot",
    ".actions button",
    ".masthead :is(p, button)",
  ] {
    for box in tab.bounding_boxes(css(part)) {
      if not is_inside(box, window) or box.overlaps(plate) { hidden.push(part) }
    }
  }

  hidden
}

test "on a phone, the readings and the buttons are in view with the plate and the sauces" {
  set_time_limit(180s)
  (width, height) = each((375, 667), (844, 390), (915, 412), (932, 430))
  tab = open_blank_tab()
  tab.add_touch_screen()
  tab.resize(width, height)
  visit(tab, "/?table=8")
  if each(false, true) { tab.click("Start a season") }
  expect tab.texts(css(".readings dd")) == List.filled(4, "–")
  expect out_of_view(tab, width, height) == []
  make(tab, 'A')
  expect tab.texts(css(".readings div"))
    == ["Balance 90 mm", "Empty space 89%", "Stray spots 0 spots", "Longest sweep 0 mm"]
  expect out_of_view(tab, width, height) == []

  // The review is further down the page.
  tab.click("Serve")
  tab.click("Plate it again")
  expect out_of_view(tab, width, height) == []
  play(tab, "AA ")
  expect out_of_view(tab, width, height) == []
}

test "a larger phone on its side shows the readings of three spoonfuls, and the buttons" {
  set_time_limit(120s)
  (width, height) = each((915, 412), (932, 430))
  tab = open_table()
  tab.resize(width, height)
  wait(200ms)
  if each(false, true) { tab.click("Start a season") }
  dollops(tab, recipe('B').taps)
  expect tab.texts(css(".readings dd")) == ["33 mm", "79%", "0 spots", "0 mm"]
  expect out_of_view(tab, width, height) == []
}

test "a season's widest progress fits the masthead in any window" {
  set_time_limit(120s)
  tab = resume("S S S S ")
  for width in [340, 375, 736, 737, 844, 896, 897, 1280] {
    tab.resize(width, 700)
    expect not tab.overflows_horizontally(css("html, .masthead, .season-bar"))
  }

  for (width, height) in [(375, 667), (844, 390), (915, 412), (932, 430), (960, 512)] {
    tab.resize(width, height)
    expect out_of_view(tab, width, height) == []
  }
}

test "a window is laid out as a phone up to 896 wide, or up to 960 by 512" {
  set_time_limit(120s)
  tab = open_table()
  dollop(tab, 0.0, -90.0)
  for (width, height, is_phone) in [
    (896, 700, true), (960, 512, true), (897, 700, false), (961, 512, false), (960, 513, false),
  ] {
    tab.resize(width, height)
    (kitchen, room) = (tab.bounding_box(css(".kitchen")), tab.bounding_box(css(".dining-room")))
    expect if is_phone { is_under(room, kitchen) } else { is_beside(room, kitchen) }
    expect tab.is_visible(css(".readings")) == is_phone
    (plate, sauces) = (tab.bounding_box(css("#plate")), tab.bounding_box(css(".pots")))
    is_on_its_side = (width, height) == (960, 512)
    expect if is_on_its_side { is_beside(sauces, plate) } else { is_under(sauces, plate) }
  }
}

fn is_under(box: BoundingBox, other: BoundingBox) -> Bool { box.y >= other.y + other.height }

fn is_beside(box: BoundingBox, other: BoundingBox) -> Bool { box.x >= other.x + other.width }
