// Who is at the table, and what's on the menu. Other files can only read these, so none can put
// back an earlier evening or write on the menu.
import page
import router
import storage
import worker
import ./rules/critic { Critic, TableNumber, last_table }
import ./rules/evening { Evening, MenuBook, News }
import ./rules/lineup { next_table }
import ./rules/menu { SavedDish, next_added, ranked }
import ./rules/old_menu { OldMenu, left_to_move, with_ids }
import ./rules/plating { Plating }
import ./rules/season { Season, critics_per_season }
import ./rules/sitting { Docket }
import ./rules/verdict { SeasonVerdict, best_of, verdict_on }
import ./saving

var evening = Evening(Critic(invited_table() else any_table()), invited_table() is not none)
live new_dishes = storage.records<SavedDish>("dishes")

// The old page's menu is copied dish by dish, and left where it was. The copies are saved apart, so
// that a move which fails gives no warning, and doesn't take a new dish down with it.
live moved_dishes = storage.records<SavedDish>("old-dishes", shows_notice: false)
live old_menu = storage.slot("menu", OldMenu {}, from_text: OldMenu.read)

// If that page found a damaged dish, it put its whole menu here and began another.
live set_aside = storage.slot("menu.unread", OldMenu {}, from_text: OldMenu.read)

live old_dishes = with_ids(@old_menu.value.listings + @set_aside.value.listings)
live saved = @new_dishes.all.values() + @moved_dishes.all.values()

live unmoved = if @is_menu_loading {
  []
} else {
  left_to_move(@old_dishes, @moved_dishes.all.keys() + @moved_dishes.unreadable, @saved)
}

live menu_season = @evening.season_to_keep()
live written_ids = @new_dishes.all.keys() + @new_dishes.unreadable

// A season's dish is shown at once, and written when the season has been saved.
live unwritten = if @new_dishes.is_loading {
  []
} else {
  @menu_season?.dishes_missing_from(@written_ids) else []
}

live dishes = @saved + @unmoved + @unwritten

// The verdict on each season that was the best so far.
live verdicts = storage.records<SeasonVerdict>("verdicts")

pub live sitting = @evening.sitting
pub live is_waiting = @evening.seating == :waiting
pub live latest_season = @evening.season
pub live saved_season = @evening.saved_copy.last_seen()
pub live has_unsaved_season = @evening.has_unsaved_season()
pub live has_season_under_way = @evening.has_season_under_way()
pub live can_start_season = @evening.can_start_season()

// The season that the sitting at the table is part of.
pub live season = if @evening.seating == :in_season { @latest_season } else { none }

live latest_verdict = verdict_on(try @menu_season)
pub live verdict = if @season is none { none } else { @latest_verdict }

// The best may be among the verdicts, or be the saved season's, so both have to be read.
live knows_best_season = not (@verdicts.is_loading or @verdicts.is_unavailable or saving.is_loading)

// A verdict that's on the menu keeps its total, even if its season has since been measured anew.
pub live best_season = match @latest_verdict {
  _ if not @knows_best_season => none
  some(latest) if not @verdicts.all.has(latest.season_id) =>
    best_of(@verdicts.all.values() + [latest])
  else => best_of(@verdicts.all.values())
}

pub live unreadable_verdict_count = @verdicts.unreadable.size

pub live menu = ranked(@dishes).map(dish => dish.listing)
pub live is_menu_loading = @new_dishes.is_loading or @moved_dishes.is_loading
pub live is_menu_unavailable = @new_dishes.is_unavailable or @moved_dishes.is_unavailable

pub live unreadable_count = @new_dishes.unreadable.size
  + @moved_dishes.unreadable.size
  + @old_menu.value.unreadable
  + @set_aside.value.unreadable

pub data BrowserMenu {}

pub BrowserMenu is MenuBook {
  fn add(self, dish: SavedDish) { write_dish(dish) }

  fn add_season(self, season: Season) { write_season(season) }
}

// It waits to see what's there already, so that it writes over nothing.
action write_season(played: Season) {
  queue if running

  await until not @new_dishes.is_loading and not @verdicts.is_loading
  for dish in played.dishes_missing_from(@written_ids) { write_dish(dish) }
  if verdict_on(played) is some(latest) { write_verdict(latest) }
}

fn write_verdict(latest: SeasonVerdict) {
  id = latest.season_id
  if @verdicts.all.has(id) or @verdicts.unreadable.has(id) { return }
  if best_of(@verdicts.all.values() + [latest])?.season_id == id { @verdicts.set(id, latest) }
}

fn write_dish(dish: SavedDish) {
  if not @written_ids.has(dish.id) { @new_dishes.set(dish.id, dish) }
}

// It waits to see what's been moved already, so that it writes over nothing.
task move_old_dishes {
  run while not @unmoved.is_empty() and not @is_menu_unavailable

  for dish in copy @unmoved { @moved_dishes.set(dish.id, dish) }
}

// A link such as "?table=8" seats that table's critic.
fn invited_table() -> TableNumber? { TableNumber.of(try (try router.query("table")).to_int()) }

fn any_table() -> TableNumber { 1 + Random.below(last_table) }

// Returns false if the critic has finished, or if there's no sauce on the plate.
pub fn serve(plating: Plating) -> Bool {
  claim before Evening.serve(_, served, _) { identical(served, plating) }
  claim if result {
    identical(@sitting.served[@sitting.served.size - 1].plating, plating)
  }

  docket = Docket { id: page.uuid(), time: next_added(@dishes, Clock.now()) }
  change_with_menu(it => it.serve(plating, docket))
}

// Returns false if the present critic hasn't finished.
pub fn seat_next_critic() -> Bool {
  if @season is some(season) {
    if not season.has_vacancy() { return false }
    table = @next_in_season else next_table(@sitting.critic, season.dishes_ordered())
    return @evening.seat_in_season(Critic(table))
  }

  @evening.return_to_season() or @evening.seat(Critic(any_table()))
}

// The search may have to invent dozens of critics, so it's done while the player cooks.
var lookahead: (List<TableNumber>, TableNumber)? = none

live tables_so_far =
  @season.map(season => season.sittings.map(it => it.critic.table_number)) else []

live next_in_season = match @lookahead {
  some((tables, next)) if tables == @tables_so_far => some(next)
  else => none
}

task look_ahead {
  run while 0 < @tables_so_far.size < critics_per_season
  restart on @tables_so_far

  (tables, critic, had) = (@tables_so_far, @sitting.critic, @season?.dishes_ordered() else return)
  @lookahead = (tables, await worker.run(() => next_table(critic, had)) else return)
}

// Returns false if a season isn't on offer.
pub fn start_season() -> Bool { @evening.start_season(page.uuid(), Critic(any_table())) }

// A season that's complete has its verdict, and can't be given up.
pub fn give_up(season_id: Str) {
  if @season is some(season) and not season.is_complete() { end_season(season_id) }
}

// Leaving an earlier season's verdict doesn't end the one that's under way.
pub fn close_season(left: SeasonVerdict) { end_season(left.season_id) }

fn end_season(id: Str) { change_with_menu(it => it.end_season(id)) }

pub fn mark_saved(written: Season) { change_with_menu(it => it.mark_saved(written)) }

pub fn take_in(found: Season?) -> News { change_with_menu(it => it.catch_up(found)) }

// Makes a change to the evening that may write on the menu. The menu can't be written in the middle
// of an edit to a var, so this edits a copy.
fn change_with_menu<T>(change: fn(edit Evening) -> T) -> T {
  var next = @evening
  outcome = change(edit next)
  @evening = next
  outcome
}
