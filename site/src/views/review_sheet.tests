import test_tabs { BoundingBox, BrowserTab, css, wait }
import ../playing { open_table, serve_three_plates }

with test_tabs

fn is_inside(inner: BoundingBox, outer: BoundingBox) -> Bool {
  outer.x <= inner.x
    and inner.x + inner.width <= outer.x + outer.width
    and outer.y <= inner.y
    and inner.y + inner.height <= outer.y + outer.height
}

// The parts of a review that are wanted at a glance, but are cut off or covered.
fn hidden_parts(tab: BrowserTab, width: Int, height: Int) -> List<Text> {
  window = BoundingBox { x: 0.0, y: 0.0, width: F64(width), height: F64(height) }
  (sheet, footer) = (tab.bounding_box(css(".sheet")), tab.bounding_box(css(".sheet footer")))
  var hidden = List<Text>()
  for part in ["#headline", ".sheet li:first-child", "#sum", "#score", ".sheet footer button"] {
    for box in tab.bounding_boxes(css(part)) {
      is_covered = box.overlaps(footer) and not part.contains("footer")
      if is_covered or not is_inside(box, sheet) or not is_inside(box, window) { hidden.push(part) }
    }
  }

  if not is_inside(
    tab.bounding_box(css(".sheet li:first-child")),
    tab.bounding_box(css(".sheet ol")),
  ) {
    hidden.push("the first remark, within its list")
  }

  hidden
}

test "on a laptop, the third review shows its first remark, its sum and its buttons" {
  set_time_limit(120s)
  (width, height) = each((1366, 650), (1280, 600))
  tab = open_table()
  tab.resize(width, height)
  wait(200ms)
  serve_three_plates(tab)
  expect tab.texts(css(".sheet li:first-child .aspect")) == ["Balance"]
  expect tab.texts(css("#sum")) == ["2 + 0 + 0 + 25 ="] and tab.texts(css("#score")) == ["27"]
  expect tab.texts(css(".sheet footer button")) == ["Next critic", "See the menu"]
  expect hidden_parts(tab, width, height) == []
}
