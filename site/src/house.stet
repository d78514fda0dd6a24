// Who is at the table, and what's on the menu. Other files can only read these, so none can put
// back an earlier evening or write on the menu.
import router
import storage
import ./rules/critic { Critic, TableNumber, last_table }
import ./rules/evening { Evening, MenuBook }
import ./rules/menu { Listing, Menu }
import ./rules/plating { Plating }

var evening = Evening(Critic(invited_table() else any_table()))
live saved_menu = storage.slot("menu", Menu {})

pub live sitting = @evening.sitting
pub live menu = @saved_menu.value
pub live is_menu_unsaved = @saved_menu.has_failed

pub data BrowserMenu {}

pub BrowserMenu is MenuBook {
  fn add(self, listing: Listing) { house.saved_menu.change(saved => saved.add(listing)) }
}

// A link such as "?table=8" seats that table's critic.
fn invited_table() -> TableNumber? { TableNumber.of(try (try router.query("table")).to_int()) }

fn any_table() -> TableNumber { 1 + Random.below(last_table) }

// Returns false if the critic has finished, or if there's no sauce on the plate.
pub fn serve(plating: Plating) -> Bool {
  // The menu can't be saved in the middle of an edit to a var, so this edits a copy.
  var next = @evening
  was_served = next.serve(plating)
  @evening = next
  was_served
}

// Returns false if the present critic hasn't finished.
pub fn seat_next_critic() -> Bool { @evening.seat(Critic(any_table())) }
