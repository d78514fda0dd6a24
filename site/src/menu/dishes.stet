// The dishes on the menu. Each is a record of its own in the browser, which is written once. Only
// the evening adds one, by way of the MenuBook.
import storage
import ../house
import ../rules/evening { MenuBook }
import ../rules/menu { SavedDish, ranked }
import ../rules/season { Season }
import ./old_dishes
import ./verdicts

live records = storage.records<SavedDish>("dishes")
live written_ids = @records.all.keys() + @records.unreadable

pub live written = @records.all.values() + old_dishes.moved

// A season's dish is shown at once, and written when the season has been saved.
live unwritten = if @records.is_loading {
  []
} else {
  house.season_to_keep?.dishes_missing_from(@written_ids) else []
}

pub live all = @written + old_dishes.unmoved + @unwritten
pub live listings = ranked(@all).map(dish => dish.listing)

pub live is_loading = @records.is_loading or old_dishes.is_loading
pub live is_unavailable = @records.is_unavailable or old_dishes.is_unavailable
pub live unreadable_count = @records.unreadable.size + old_dishes.unreadable_count

pub data BrowserMenu {}

pub BrowserMenu is MenuBook {
  fn add(self, dish: SavedDish) { write(dish) }

  fn add_season(self, season: Season) { write_season(season) }
}

fn write(dish: SavedDish) {
  if not @written_ids.has(dish.id) { @records.set(dish.id, dish) }
}

// It waits to see what's there already, so that it writes over nothing.
action write_season(played: Season) {
  queue if running

  await until not @records.is_loading and not verdicts.is_loading
  for dish in played.dishes_missing_from(@written_ids) { write(dish) }
  verdicts.write_if_best(played)
}
