// Who is at the table, and what's on the menu. Other files can only read these, so none can put
// back an earlier evening or write on the menu.
import page
import router
import storage
import ./rules/critic { Critic, TableNumber, last_table }
import ./rules/evening { Evening, MenuBook }
import ./rules/menu { SavedDish, next_added, ranked }
import ./rules/old_menu { OldMenu, left_to_move, with_ids }
import ./rules/plating { Plating }
import ./rules/sitting { Docket }

var evening = Evening(Critic(invited_table() else any_table()))
live new_dishes = storage.records<SavedDish>("dishes")

// The old page's menu is copied dish by dish, and left where it was. The copies are saved apart, so
// that a move which fails gives no warning, and doesn't take a new dish down with it.
live moved_dishes = storage.records<SavedDish>("old-dishes", shows_notice: false)
live old_menu = storage.slot("menu", OldMenu {}, from_text: OldMenu.read)

// If that page found a damaged dish, it put its whole menu here and began another.
live set_aside = storage.slot("menu.unread", OldMenu {}, from_text: OldMenu.read)

live old_dishes = with_ids(@old_menu.value.listings + @set_aside.value.listings)
live saved = @new_dishes.all.values() + @moved_dishes.all.values()

live unmoved = if @is_menu_loading {
  []
} else {
  left_to_move(@old_dishes, @moved_dishes.all.keys() + @moved_dishes.unreadable, @saved)
}

live dishes = @saved + @unmoved

pub live sitting = @evening.sitting
pub live menu = ranked(@dishes).map(dish => dish.listing)
pub live is_menu_loading = @new_dishes.is_loading or @moved_dishes.is_loading
pub live is_menu_unavailable = @new_dishes.is_unavailable or @moved_dishes.is_unavailable

pub live unreadable_count = @new_dishes.unreadable.size
  + @moved_dishes.unreadable.size
  + @old_menu.value.unreadable
  + @set_aside.value.unreadable

pub data BrowserMenu {}

pub BrowserMenu is MenuBook {
  fn add(self, dish: SavedDish) { house.new_dishes.set(dish.id, dish) }
}

// It waits to see what's been moved already, so that it writes over nothing.
task move_old_dishes {
  run while not @unmoved.is_empty() and not @is_menu_unavailable

  for dish in copy @unmoved { @moved_dishes.set(dish.id, dish) }
}

// A link such as "?table=8" seats that table's critic.
fn invited_table() -> TableNumber? { TableNumber.of(try (try router.query("table")).to_int()) }

fn any_table() -> TableNumber { 1 + Random.below(last_table) }

// Returns false if the critic has finished, or if there's no sauce on the plate.
pub fn serve(plating: Plating) -> Bool {
  claim if result {
    identical(@sitting.served[@sitting.served.size - 1].plating, plating)
  }

  // The menu can't be saved in the middle of an edit to a var, so this edits a copy.
  var next = @evening
  was_served =
    next.serve(plating, Docket { id: page.uuid(), time: next_added(@dishes, Clock.now()) })
  @evening = next
  was_served
}

// Returns false if the present critic hasn't finished.
pub fn seat_next_critic() -> Bool { @evening.seat(Critic(any_table())) }
