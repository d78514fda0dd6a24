// The verdicts on seasons. Each that was the best so far is a record of its own in the browser.
import storage
import ../house
import ../rules/season { Season }
import ../rules/verdict { SeasonVerdict, best_of, verdict_on }
import ../saving

live records = storage.records<SeasonVerdict>("verdicts")

pub live is_loading = @records.is_loading
pub live unreadable_count = @records.unreadable.size

live latest = verdict_on(try house.season_to_keep)

// The verdict on the season at the table, once that has earned one.
pub live at_table = if house.season_at_table is none { none } else { @latest }

// The best may be among the records, or be the saved season's, so both have to be read.
live knows_best = not (@is_loading or @records.is_unavailable or saving.is_loading)

pub live best = if @knows_best { best_including(@latest) } else { none }

// A verdict that's been written keeps its total, even if its season has since been measured anew.
fn best_including(newcomer: SeasonVerdict?) -> SeasonVerdict? {
  if newcomer is some(verdict) and not @records.all.has(verdict.season_id) {
    best_of(@records.all.values() + [verdict])
  } else {
    best_of(@records.all.values())
  }
}

pub fn write_if_best(played: Season) {
  verdict = verdict_on(played) else return
  id = verdict.season_id
  if @records.all.has(id) or @records.unreadable.has(id) { return }
  if best_including(verdict)?.season_id == id { @records.set(id, verdict) }
}
