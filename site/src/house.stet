// Who is at the table. The evening is private to this file, so no other can put back an earlier
// one, or have a copy of it write on the menu.
import page
import router
import ./lookahead
import ./menu/dishes
import ./rules/critic { Critic, TableNumber, last_table }
import ./rules/evening { Evening, News }
import ./rules/menu { next_added }
import ./rules/plating { Plating }
import ./rules/season { Season }
import ./rules/sitting { Docket }
import ./rules/verdict { SeasonVerdict }

var evening = Evening(Critic(invited_table() else any_table()), invited_table() is not none)

// What the page shows. A lone sitting has no season at the table, even if one is under way.
pub live sitting = @evening.sitting
pub live season_at_table = if @evening.seating == :in_season { @evening.season } else { none }
pub live is_waiting = @evening.seating == :waiting
pub live has_season_under_way = @evening.has_season_under_way()
pub live can_start_season = @evening.can_start_season()

// What saving.stet and the menu keep, whoever is at the table.
pub live season_to_keep = @evening.season_to_keep()
pub live has_unsaved_season = @evening.has_unsaved_season()
pub live saved_copy = @evening.saved_copy

// A link such as "?table=8" seats that table's critic.
fn invited_table() -> TableNumber? { TableNumber.of(try (try router.query("table")).to_int()) }

fn any_table() -> TableNumber { 1 + Random.below(last_table) }

// Returns false if the critic has finished, or if there's no sauce on the plate.
pub fn serve(plating: Plating) -> Bool {
  claim before Evening.serve(_, served, _) { identical(served, plating) }
  claim if result {
    identical(@sitting.served[@sitting.served.size - 1].plating, plating)
  }

  docket = Docket { id: page.uuid(), time: next_added(dishes.all, Clock.now()) }
  change_with_menu(it => it.serve(plating, docket))
}

// Returns false if the present critic hasn't finished.
pub fn seat_next_critic() -> Bool {
  if @season_at_table is some(season) {
    if not season.has_vacancy() { return false }
    next = Critic(lookahead.table_after(season))
    return @evening.seat_in_season(next)
  }

  @evening.return_to_season() or @evening.seat(Critic(any_table()))
}

// Returns false if a season isn't on offer.
pub fn start_season() -> Bool { @evening.start_season(page.uuid(), Critic(any_table())) }

// A season that's complete has its verdict, and can't be given up.
pub fn give_up(season_id: Str) {
  if @season_at_table is some(season) and not season.is_complete() { end_season(season_id) }
}

// Leaving an earlier season's verdict doesn't end the one that's under way.
pub fn close_season(left: SeasonVerdict) { end_season(left.season_id) }

fn end_season(id: Str) { change_with_menu(it => it.end_season(id)) }

// This season has just been written to the browser.
pub fn mark_saved(written: Season) { change_with_menu(it => it.mark_saved(written)) }

// This is what has just been read from the browser.
pub fn take_in(found: Season?) -> News { change_with_menu(it => it.catch_up(found)) }

// Makes a change to the evening that may write on the menu. The menu can't be written in the middle
// of an edit to a var, so this edits a copy.
fn change_with_menu<T>(change: fn(edit Evening) -> T) -> T {
  var next = @evening
  outcome = change(edit next)
  @evening = next
  outcome
}
