import json
import test_tabs { BrowserTab, css, open_tab, wait }
import ./rules/helpers { pool_on }
import ./rules/menu { Listing }
import ./rules/old_menu { OldMenu }

with test_tabs

fn open_menu() -> BrowserTab {
  listing = Listing {
    plating: pool_on(:beef),
    score: 61,
    table_number: 8,
    critic: "Ignatius Bitterling",
    quote: "Incorrect.",
  }

  tab = open_tab("/")
  tab.store(:local, "menu", json.encode(OldMenu { listings: [listing] }))
  tab.click("Menu")
  tab
}

test "a dare's link seats the same critic in a friend's browser" {
  tab = open_menu()
  tab.click("Dare a friend")
  (boast, link) = (tab.copied() else "").cut('?')
  expect boast.starts_with("Ignatius Bitterling gave my sauce 61.")
  friend = open_tab("/?{link else ""}", browser: "phone")
  expect friend.texts(css("h2")) == ["Ignatius Bitterling"]
}

test "a dish can be saved as a picture" {
  set_time_limit(120s)
  tab = open_menu()
  tab.click("Save a picture")

  // The browser encodes a picture in its own time, which the test's clock can't skip.
  while tab.downloads().is_empty() { wait(20ms) }
  [picture] = tab.downloads() else panic("there should be one download")
  expect picture.name == "table-8.png"

  // A PNG's width and height are in its header.
  expect picture.body.be32(16) == 1080 and picture.body.be32(20) == 1350
}
