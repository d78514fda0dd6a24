// Helpers that play the game as a person does, in the kitchen's own millimeters.
import test_tabs { BrowserTab, TestColor, css, open_tab, wait }
import ./paint/camera { Camera }
import ./rules/point { Point, point }

pub const canvas = "#plate"

// The critic at table 8 has ordered the beef.
pub fn open_table(table: Int = 8) -> BrowserTab {
  tab = open_tab("/?table={table}")
  tab.set_frame_rate(10)
  wait(200ms)
  tab
}

pub fn pixel_at(tab: BrowserTab, x: F64, y: F64) -> Point {
  box = tab.bounding_box(css(canvas))
  Camera.fitting(box.width, box.height).to_canvas(point(x, y))
}

pub fn move_to(tab: BrowserTab, x: F64, y: F64) {
  pixel = pixel_at(tab, x, y)
  tab.point_at(css(canvas), pixel.x, pixel.y)
}

// Pauses before letting go, so that the flick is a gentle one, and waits for it to land.
pub fn swipe(tab: BrowserTab, path: [(F64, F64)]) {
  for i, (x, y) in path {
    move_to(tab, x, y)
    if i == 0 { tab.pointer_down() }
  }

  wait(300ms)
  tab.pointer_up()
  wait(1500ms)
}

pub fn dollop(tab: BrowserTab, x: F64, y: F64) { swipe(tab, [(x, y)]) }

pub fn color_at(tab: BrowserTab, x: F64, y: F64) -> TestColor {
  pixel = pixel_at(tab, x, y)
  tab.color_at(css(canvas), pixel.x, pixel.y)
}

pub fn is_bare(color: TestColor) -> Bool { color.r > 225 and color.g > 220 and color.b > 205 }

pub fn is_beetroot(color: TestColor) -> Bool { color.r > 100 and color.g < 45 and color.b > 50 }

pub fn is_saffron(color: TestColor) -> Bool { color.r > 210 and color.g > 130 and color.b < 90 }

pub fn spoonfuls(tab: BrowserTab) -> Text { tab.texts(css("#spoonfuls")).join("") }
