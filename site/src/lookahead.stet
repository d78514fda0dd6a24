// Finding a season's next critic. The search may have to invent dozens of them, so it's done in a
// worker while the player cooks.
import worker
import ./house
import ./rules/critic { TableNumber }
import ./rules/lineup { next_table }
import ./rules/season { Season, critics_per_season }

// The table that comes `next`, in a season that has had the tables that it comes `after`.
data Finding { after: List<TableNumber>, next: TableNumber }

var finding: Finding? = none

live tables_so_far = house.season_at_table.map(tables_of) else []

task search_ahead {
  run while 0 < @tables_so_far.size < critics_per_season
  restart on @tables_so_far

  season = house.season_at_table else return
  (after, critic, had) = (@tables_so_far, season.sitting().critic, season.dishes_ordered())
  next = await worker.run(() => next_table(critic, had)) else return
  @finding = Finding { after, next }
}

// If the worker hasn't found it yet, this makes the search on the spot.
pub fn table_after(season: Season) -> TableNumber {
  if @finding is some(found) and found.after == tables_of(season) { return found.next }
  next_table(season.sitting().critic, season.dishes_ordered())
}

fn tables_of(season: Season) -> List<TableNumber> {
  season.sittings.map(sitting => sitting.critic.table_number)
}
