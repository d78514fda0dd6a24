import test_tabs { BrowserTab, css, role, wait }
import ./playing {
  canvas, color_at, dollop, dollops, is_bare, is_beetroot, is_saffron, move_to, open_table,
  pixel_at, spoonfuls, swipe,
}

with test_tabs

// The gauge says, for example, "Now 3 spots".
fn spot_count(tab: BrowserTab) -> Int {
  tab.texts(css("#gauge-spots .now"))[0].words().list()[1].to_int() else panic("it has no number")
}

test "the chosen sauce lands along the swipe, and nowhere else" {
  tab = open_table()
  expect is_bare(color_at(tab, 0.0, -90.0))
  swipe(tab, [(-70.0, -90.0), (70.0, -90.0)])
  tab.click("saffron cream")
  dollop(tab, -80.0, 60.0)
  for x in [-55.0, 0.0, 30.0] { expect is_beetroot(color_at(tab, x, -88.0)) }
  expect is_saffron(color_at(tab, -80.0, 60.0))
  expect is_bare(color_at(tab, 0.0, 90.0)) and is_bare(color_at(tab, 80.0, 60.0))
  expect spoonfuls(tab) == "4 spoonfuls left"
}

test "a seventh spoonful is refused, until the plate is wiped" {
  tab = open_table()
  expect tab.is_disabled("Wipe")
  dollops(tab, [(0.0, -90.0); 6])
  dollop(tab, -80.0, 60.0)
  expect spoonfuls(tab) == "0 spoonfuls left" and is_bare(color_at(tab, -80.0, 60.0))
  tab.click("Wipe")
  expect spoonfuls(tab) == "6 spoonfuls left" and is_bare(color_at(tab, 0.0, -90.0))
}

test "wiping catches sauce that's still in the air" {
  tab = open_table()
  move_to(tab, 0.0, -90.0)
  tab.pointer_down()
  tab.pointer_up()
  wait(300ms)
  tab.click("Wipe")
  wait(2s)
  expect spoonfuls(tab) == "6 spoonfuls left" and is_bare(color_at(tab, 0.0, -90.0))
}

test "Escape calls off a swipe, and the right button doesn't begin one" {
  tab = open_table()
  move_to(tab, 0.0, -90.0)
  tab.pointer_down()
  tab.press("escape")
  tab.pointer_up()
  tab.right_click(css(canvas))
  expect spoonfuls(tab) == "6 spoonfuls left"
}

test "a second finger is ignored, and an interrupted touch flings nothing" {
  tab = open_table()
  (first, second) = (pixel_at(tab, 0.0, -90.0), pixel_at(tab, -80.0, 60.0))
  tab.finger_down(css(canvas), first.x, first.y)
  tab.cancel_touch()
  expect spoonfuls(tab) == "6 spoonfuls left"

  tab.finger_down(css(canvas), first.x, first.y)
  tab.finger_down(css(canvas), second.x, second.y, finger: 2)
  tab.finger_up(finger: 2)
  expect spoonfuls(tab) == "6 spoonfuls left"
  tab.finger_up()
  wait(2s)
  expect is_beetroot(color_at(tab, 0.0, -90.0)) and is_bare(color_at(tab, -80.0, 60.0))
}

test "the plate keeps its sauce and its aim when the window changes size" {
  tab = open_table()
  dollop(tab, 0.0, -90.0)
  tab.resize(390, 800)
  wait(200ms)
  dollop(tab, -80.0, 60.0)
  expect is_beetroot(color_at(tab, 0.0, -90.0)) and is_beetroot(color_at(tab, -80.0, 60.0))
}

test "the hint goes with the first spoonful" {
  tab = open_table()
  expect tab.is_visible("Swipe across the plate, and let go")
  dollop(tab, 0.0, 90.0)
  expect not tab.is_visible("Swipe across the plate, and let go")
}

test "a plate can be made and served with the keys alone" {
  tab = open_table()
  tab.press("2")
  tab.focus(css(canvas))
  for key in "up up up enter {"down ".repeat(7)} enter".words() { tab.press(key) }
  wait(1500ms)
  expect is_saffron(color_at(tab, -90.0, -20.0)) and is_saffron(color_at(tab, -90.0, 15.0))
  expect is_bare(color_at(tab, -90.0, 70.0)) and spoonfuls(tab) == "5 spoonfuls left"

  tab.press("s")
  tab.press("s")
  expect tab.is_focused(css("#headline")) and tab.count(role(:tab)) == 2
  tab.press_in("Plate it again", "enter")
  expect tab.is_focused(css(canvas)) and spoonfuls(tab) == "6 spoonfuls left"
}

test "the keys aim left and right, and stop 150 mm from the middle" {
  tab = open_table()
  tab.focus(css(canvas))

  // From (-90, 0), the last four of these steps to the left would go too far.
  keys = "{"left ".repeat(10)} {"right ".repeat(4)} enter enter"
  for key in keys.words() { tab.press(key) }
  wait(1500ms)
  expect tab.texts(css("#gauge-balance .now")) == ["Now 110 mm"]
  expect is_beetroot(color_at(tab, -110.0, 0.0))
}

test "Shift makes the same swipe spatter more" {
  tab = open_table()
  tab.press("4")
  tab.focus(css(canvas))
  var spots = List<Int>()
  for (direction, fling) in [("down ", "enter"), ("up ", "shift+enter")] {
    for key in "w enter {direction.repeat(7)} {fling}".words() { tab.press(key) }
    wait(1500ms)
    spots.push(spot_count(tab))
  }

  expect spots[0] < spots[1]
}

test "a swipe that's begun before serving doesn't land on the next plate" {
  tab = open_table()
  dollop(tab, 0.0, -90.0)
  tab.press_in(css(canvas), "enter")
  tab.press("s")
  tab.click("Plate it again")
  tab.press("enter")
  expect spoonfuls(tab) == "6 spoonfuls left"
}

test "the help opens by its key, and no shortcut reaches the plate behind it" {
  tab = open_table()
  dollop(tab, 0.0, -90.0)
  tab.press("?")
  tab.press("w")
  tab.click("Yes, chef")
  expect spoonfuls(tab) == "5 spoonfuls left"
}

test "a fast swipe spatters, where a slow one lays a ribbon" {
  tab = open_table()
  swipe(tab, [(-70.0, -90.0), (70.0, -90.0)])
  expect spot_count(tab) == 0
  tab.click("Wipe")
  move_to(tab, -70.0, -90.0)
  tab.pointer_down()
  move_to(tab, 70.0, -90.0)
  tab.pointer_up()
  wait(1500ms)
  expect spot_count(tab) >= 3
}

test "a fast swipe spatters, even if the hand rested on the plate first" {
  tab = open_table()
  move_to(tab, -70.0, -90.0)
  tab.pointer_down()
  wait(1s)
  for x in [-35.0, 0.0, 35.0, 70.0] {
    wait(16ms)
    move_to(tab, x, -90.0)
  }

  tab.pointer_up()
  wait(1500ms)
  expect spot_count(tab) >= 3
}
