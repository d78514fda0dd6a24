// The dishes that an earlier version of the page saved, when its whole menu was one text. They're
// moved by copying them one by one, and the text is left where it was.
import storage
import ../rules/menu { SavedDish }
import ../rules/old_menu { OldMenu, left_to_move, with_ids }
import ./dishes

// The copies are saved apart from new dishes, so that a move which fails gives no warning, and
// doesn't take a new dish down with it.
live copies = storage.records<SavedDish>("old-dishes", shows_notice: false)
live old_menu = storage.slot("menu", OldMenu {}, from_text: OldMenu.read)

// If that page found a damaged dish, it put its whole menu here and began another.
live set_aside = storage.slot("menu.unread", OldMenu {}, from_text: OldMenu.read)

live originals = with_ids(@old_menu.value.listings + @set_aside.value.listings)

pub live moved = @copies.all.values()

pub live unmoved = if dishes.is_loading {
  []
} else {
  left_to_move(@originals, @copies.all.keys() + @copies.unreadable, dishes.written)
}

pub live is_loading = @copies.is_loading
pub live is_unavailable = @copies.is_unavailable

pub live unreadable_count =
  @copies.unreadable.size + @old_menu.value.unreadable + @set_aside.value.unreadable

// It waits to see what's been moved already, so that it writes over nothing.
task move_dishes {
  run while not @unmoved.is_empty() and not dishes.is_unavailable

  for dish in copy @unmoved { @copies.set(dish.id, dish) }
}
