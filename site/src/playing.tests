// Helpers that play the game as a person does, in the kitchen's own millimeters.
import test_tabs { BoundingBox, BrowserTab, TestColor, css, open_blank_tab, wait }
import ./paint/camera { Camera }
import ./rules/helpers { recipe, season_of }
import ./rules/point { Point, point }
import ./rules/saved_season { text_of }

pub const canvas = "#plate"

pub const save_warning = "Your changes couldn't be saved on this device."

// Every frame has to be run, so a low rate keeps the tests quick. The wait lets the page read
// what's saved.
pub fn visit(tab: BrowserTab, address: Str) {
  tab.visit(address)
  tab.set_frame_rate(10)
  wait(200ms)
}

// A new tab, which shares the others' storage.
pub fn open_page(address: Str) -> BrowserTab {
  tab = open_blank_tab()
  visit(tab, address)
  tab
}

// A new tab, by that table's dare link. The critic at table 8 has ordered the beef.
pub fn open_table(table: Int = 8) -> BrowserTab { open_page("/?table={table}") }

pub fn pixel_at(tab: BrowserTab, x: F64, y: F64) -> Point {
  box = tab.bounding_box(css(canvas))
  Camera.fitting(box.width, box.height).to_canvas(point(x, y))
}

pub fn move_to(tab: BrowserTab, x: F64, y: F64) {
  pixel = pixel_at(tab, x, y)
  tab.point_at(css(canvas), pixel.x, pixel.y)
}

// Pauses before letting go, so that the flick is a gentle one, and waits for it to land.
pub fn swipe(tab: BrowserTab, path: [(F64, F64)]) {
  for i, (x, y) in path {
    move_to(tab, x, y)
    if i == 0 { tab.pointer_down() }
  }

  wait(300ms)
  tab.pointer_up()
  wait(1500ms)
}

// Taps each place without waiting, so that all the spoonfuls are in the air together.
pub fn dollops(tab: BrowserTab, places: [(F64, F64)]) {
  for (x, y) in places {
    move_to(tab, x, y)
    tab.pointer_down()
    tab.pointer_up()
  }

  wait(1500ms)
}

pub fn dollop(tab: BrowserTab, x: F64, y: F64) { dollops(tab, [(x, y)]) }

pub fn color_at(tab: BrowserTab, x: F64, y: F64) -> TestColor {
  pixel = pixel_at(tab, x, y)
  tab.color_at(css(canvas), pixel.x, pixel.y)
}

// The china is a warm white.
pub fn is_bare(color: TestColor) -> Bool { color.r >= color.b > 205 and color.g > 220 }

pub fn is_beetroot(color: TestColor) -> Bool { color.r > 100 and color.g < 45 and color.b > 50 }

pub fn is_saffron(color: TestColor) -> Bool { color.r > 210 and color.g > 130 and color.b < 90 }

pub fn is_balsamic(color: TestColor) -> Bool { color.a == 255 and color.b < color.r < 90 }

pub fn is_pencil(color: TestColor) -> Bool { color.b > color.r + 60 }

pub fn spoonfuls(tab: BrowserTab) -> Text { tab.texts(css("#spoonfuls")).join("") }

// Makes the stock plate A, B or C, and doesn't serve it. rules/helpers.tests has their recipes.
pub fn make(tab: BrowserTab, letter: Char) {
  stock = recipe(letter)
  tab.click(stock.sauce.name_on_menu)
  dollops(tab, stock.taps)
}

// In `plates`, such as "ABA A", each letter makes and serves that plate, and each space seats the
// next critic. Nobody can fling the secret plate, so S is refused here, though `resume` takes it.
pub fn play(tab: BrowserTab, plates: Str) {
  for letter in plates.chars {
    if letter == ' ' {
      tab.click("Next critic")
      continue
    }

    if tab.is_visible("Plate it again") { tab.click("Plate it again") }
    make(tab, letter)
    tab.click("Serve")
  }
}

// Three pools of 2,400 mm² and a ribbon of 900 are about 36 mm off center and leave 77% bare. The
// ribbon's ends draw in from the 188 mm that's swiped to about 160.
pub fn serve_perfect_at_table_8(tab: BrowserTab) {
  tab.click("beetroot purée")
  dollops(tab, [(-100.0, 0.0), (100.0, 0.0), (0.0, -100.0)])
  tab.click("balsamic glaze")
  swipe(tab, [(-94.0, -60.0), (94.0, -60.0)])
  tab.click("Serve")
}

// These balance each other, so the plate leans if any one is left out.
pub const six_places = [
  (0.0, -100.0), (0.0, 100.0), (-100.0, 0.0), (100.0, 0.0), (-70.0, -70.0), (70.0, 70.0),
]

// The scores on a menu that's open, from the top down.
pub fn menu_scores(tab: BrowserTab) -> Text { tab.texts(css(".menu-card h3 b")).join(" ") }

// Reloads the page, and leaves its menu open.
pub fn scores_after_reload(tab: BrowserTab) -> Text {
  tab.reload()
  tab.click("Menu")
  menu_scores(tab)
}

// What an open menu says apart from its dishes, such as that one couldn't be read.
pub fn menu_notes(tab: BrowserTab) -> List<Text> { tab.texts(css(".menu-card .aside")) }

pub fn start_season(table: Int = 8) -> BrowserTab {
  tab = open_table(table: table)
  tab.click("Start a season")
  tab
}

// What the masthead says of the season, apart from its buttons.
pub fn progress(tab: BrowserTab) -> Text {
  tab.texts(css(".season-bar :is(p, .finished)")).join(", ")
}

pub fn plate_tabs(tab: BrowserTab) -> Text { tab.texts(css("[role=tab]")).join(", ") }

pub fn give_up(tab: BrowserTab) {
  tab.click("Give up the season")
  tab.click("Give up")
}

pub fn asks_before_reloading(tab: BrowserTab) -> Bool {
  asked = tab.browser_messages().size
  tab.reload()
  wait(200ms)
  tab.browser_messages()[asked..].has("Leave site?")
}

pub fn is_inside(inner: BoundingBox, outer: BoundingBox) -> Bool {
  outer.x <= inner.x
    and inner.x + inner.width <= outer.x + outer.width
    and outer.y <= inner.y
    and inner.y + inner.height <= outer.y + outer.height
}

// The season has been saved, and the browser was killed before any of its dishes were.
pub fn resume(plates: Str) -> BrowserTab {
  tab = open_table()
  tab.store_file("season", text_of(season_of(plates)))
  visit(tab, "/")
  tab
}
