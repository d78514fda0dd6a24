// The page used to save its whole menu as one text. This reads that text, and never changes it.
import crc { crc32 }
import json { Json }
import ./menu { Listing, SavedDish, last_added }

// The newest listing is first.
pub data OldMenu { listings: List<Listing> = [], unreadable: Size = 0 }

OldMenu is Json {
  is_saved = true
  skip unreadable
}

data RawMenu is Json { listings: List<json.RawJson> = [] }

const dish_opening = `{"plating":`

// If it's damaged, each dish is read by itself, so that one hides no other.
pub fn OldMenu.read(text: Str) -> OldMenu? {
  if json.try_decode<OldMenu>(text) is some(menu) { return menu }
  dishes = dish_texts(text)
  listings = dishes.filter_map(dish => json.try_decode<Listing>(dish))
  OldMenu { listings, unreadable: dishes.size - listings.size }
}

fn dish_texts(text: Str) -> List<Text> {
  if json.try_decode<RawMenu>(text) is some(menu) { return menu.listings.map(dish => dish.text()) }

  // It isn't even JSON, so it's cut where each dish begins.
  opened = text.strip_prefix(`{"listings":[`) else text
  parts = (opened.strip_suffix("]}") else opened).split_text(",{dish_opening}")
  List.filled_by(parts.size, i => if i == 0 { "{parts[i]}" } else { dish_opening + parts[i] })
}

// Takes listings that are newest first, and returns them oldest first, numbered from 1.
//
// An id comes from the dish itself, so every tab and every visit gives it the same one, even after
// a tab of the old page has added or dropped another. Dishes that are just alike are counted off.
pub fn with_ids(listings: [Listing]) -> List<SavedDish> {
  claim result.size == listings.size
  claim every i, dish in result {
    identical(dish.listing, listings[listings.size - 1 - i]) and dish.added == i + 1
  }

  var dishes = List<SavedDish>(), seen = Map<u32, Int>()
  for listing in reverse listings {
    checksum = crc32(0, json.encode(listing))
    edit alike = seen.get_or_insert(checksum, 0)
    alike += 1
    dishes.push(SavedDish("{checksum}-{alike}", listing, dishes.size + 1))
  }

  dishes
}

// The old dishes that have yet to be moved. A move takes all or none, so once there has been one,
// any others were served since, in a tab of the old page. Those are newer than all that are
// `saved`.
pub fn left_to_move(dishes: [SavedDish], moved_ids: [Text], saved: [SavedDish]) -> List<SavedDish> {
  claim every dish in result { not moved_ids.has(dish.id) }
  claim identical(
    result.map(dish => dish.listing),
    dishes.filter(dish => not moved_ids.has(dish.id)).map(dish => dish.listing),
  )

  head_start = if moved_ids.is_empty() { 0 } else { last_added(saved) }
  dishes
    .filter(dish => not moved_ids.has(dish.id))
    .map(dish => SavedDish(dish.id, dish.listing, head_start + dish.added))
}
