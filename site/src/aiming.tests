import test_tabs { css, wait }
import ./playing {
  canvas, color_at, dollop, dollops, is_bare, is_beetroot, is_saffron, move_to, open_table,
  pixel_at, spoonfuls, swipe,
}

with test_tabs

test "the chosen sauce lands along the swipe, and nowhere else" {
  tab = open_table()
  expect is_bare(color_at(tab, 0.0, -90.0))
  swipe(tab, [(-70.0, -90.0), (70.0, -90.0)])
  tab.click("saffron cream")
  dollop(tab, -80.0, 60.0)
  for x in [-55.0, 0.0, 30.0] { expect is_beetroot(color_at(tab, x, -88.0)) }
  expect is_saffron(color_at(tab, -80.0, 60.0))
  expect is_bare(color_at(tab, 0.0, 90.0)) and is_bare(color_at(tab, 80.0, 60.0))
  expect spoonfuls(tab) == "4 spoonfuls left"
}

test "a seventh spoonful is refused, until the plate is wiped" {
  tab = open_table()
  expect tab.is_disabled("Wipe")
  dollops(tab, [(0.0, -90.0); 6])
  dollop(tab, -80.0, 60.0)
  expect spoonfuls(tab) == "0 spoonfuls left" and is_bare(color_at(tab, -80.0, 60.0))
  tab.click("Wipe")
  expect spoonfuls(tab) == "6 spoonfuls left" and is_bare(color_at(tab, 0.0, -90.0))
}

test "wiping catches sauce that's still in the air" {
  tab = open_table()
  move_to(tab, 0.0, -90.0)
  tab.pointer_down()
  tab.pointer_up()
  wait(300ms)
  tab.click("Wipe")
  wait(2s)
  expect spoonfuls(tab) == "6 spoonfuls left" and is_bare(color_at(tab, 0.0, -90.0))
}

test "Escape calls off a swipe, and the right button doesn't begin one" {
  tab = open_table()
  move_to(tab, 0.0, -90.0)
  tab.pointer_down()
  tab.press("escape")
  tab.pointer_up()
  tab.right_click(css(canvas))
  expect spoonfuls(tab) == "6 spoonfuls left"
}

test "a second finger is ignored, and an interrupted touch flings nothing" {
  tab = open_table()
  (first, second) = (pixel_at(tab, 0.0, -90.0), pixel_at(tab, -80.0, 60.0))
  tab.finger_down(css(canvas), first.x, first.y)
  tab.cancel_touch()
  expect spoonfuls(tab) == "6 spoonfuls left"

  tab.finger_down(css(canvas), first.x, first.y)
  tab.finger_down(css(canvas), second.x, second.y, finger: 2)
  tab.finger_up(finger: 2)
  expect spoonfuls(tab) == "6 spoonfuls left"
  tab.finger_up()
  wait(2s)
  expect is_beetroot(color_at(tab, 0.0, -90.0)) and is_bare(color_at(tab, -80.0, 60.0))
}

test "the plate keeps its sauce and its aim when the window changes size" {
  tab = open_table()
  dollop(tab, 0.0, -90.0)
  tab.resize(390, 800)
  wait(200ms)
  dollop(tab, -80.0, 60.0)
  expect is_beetroot(color_at(tab, 0.0, -90.0)) and is_beetroot(color_at(tab, -80.0, 60.0))
}
