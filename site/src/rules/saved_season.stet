// A season as the browser keeps it, and how a tab squares its own with the one that it finds there.
import crc { crc32 }
import json { Json }
import ./critic { Critic, TableNumber }
import ./plating { Plating, spoonfuls_per_plate }
import ./season { Season }
import ./sitting { Docket, Sitting }

// Only what the chef did is saved. The critics and their reviews are worked out again.
data SavedPlate is Json { docket: Docket, plating: Plating }
data SavedSitting is Json { table_number: TableNumber, plates: List<SavedPlate> }
data SavedSeason { id: Text, sittings: List<SavedSitting>, is_ended: Bool }

SavedSeason is Json { is_saved = true }

pub fn text_of(season: Season) -> Text {
  sittings = season.sittings.map(sitting => {
    SavedSitting {
      table_number: sitting.critic.table_number,
      plates: sitting.served.map(plate => SavedPlate {
        docket: plate.docket,
        plating: plate.plating,
      }),
    }
  })

  sealed(json.encode(SavedSeason { id: season.id, sittings, is_ended: season.is_ended }))
}

// Without a checksum, a changed digit could pass for another critic, or another plate.
fn sealed(body: Str) -> Text { "{crc32(0, body)} {body}" }

// Plays the season through again, and returns none if it's damaged or couldn't have been played.
pub fn season_from(text: Str) -> Season? {
  body = try text.cut(' ').1
  if sealed(body) != text { return none }
  saved = try json.try_decode<SavedSeason>(body)
  var season = Season(saved.id, Critic((try saved.sittings.first()).table_number))
  for i, sitting in saved.sittings {
    if i > 0 and not season.seat(Critic(sitting.table_number)) { return none }
    for plate in sitting.plates {
      is_as_ordered = plate.plating.dish == season.sitting().critic.dream.dish
      if not is_as_ordered or plate.plating.splashes.size > spoonfuls_per_plate { return none }
      if not season.serve(plate.plating, plate.docket) { return none }
    }
  }

  if saved.is_ended { season.end() }
  season
}

// Whether it's the same season as `earlier`, with all of that one's critics and plates.
pub fn continues(season: Season, earlier: Season) -> Bool {
  claim result == has_all_of(season, earlier)

  if season.id != earlier.id or season.sittings.size < earlier.sittings.size { return false }
  for i, was in earlier.sittings {
    if not goes_on_from(season.sittings[i], was) { return false }
  }

  true
}

fn goes_on_from(sitting: Sitting, was: Sitting) -> Bool {
  if sitting.critic.table_number != was.critic.table_number { return false }
  if sitting.served.size < was.served.size { return false }
  for j, plate in was.served {
    if sitting.served[j].docket != plate.docket { return false }
  }

  true
}

pub spec fn has_all_of(season: Season, earlier: Season) -> Bool {
  season.id == earlier.id
    and earlier.sittings.size <= season.sittings.size
    and every i, was in earlier.sittings {
      season.sittings[i].critic.table_number == was.critic.table_number
        and was.served.size <= season.sittings[i].served.size
        and every j, plate in was.served { season.sittings[i].served[j].docket == plate.docket }
    }
}

// The season that a tab goes on with, and saves if it isn't the one that was `found`. The tab has
// played `mine`, and `known` is what it found or saved last time. What's saved first stands.
pub fn settled(mine: Season?, known: Season?, found: Season?) -> Season? {
  // A saved season loses no critic and no plate, unless this tab has seen them all and begun anew.
  claim if found is some(saved) and not saved.is_ended {
    result is some(next)
      and (has_all_of(next, saved)
        or (known is some(seen) and has_all_of(seen, saved) and next.id != saved.id))
  }

  // Once it has ended, no tab brings it back.
  claim if found is some(saved)
      and saved.is_ended
      and result is some(next)
      and next.id == saved.id {
    identical(next, saved)
  }

  // A tab that's only ahead keeps all that it has played.
  claim if mine is some(ours)
      and found is some(saved)
      and not saved.is_ended
      and has_all_of(ours, saved) {
    identical(result, mine)
  }

  // With no sound season saved, a tab keeps its own, whether that's under way or has ended.
  claim if found is none { identical(result, mine) }

  ours = mine else return found
  var theirs = found else return mine
  if theirs.id != ours.id {
    is_new = known?.id != ours.id
    is_done_with = theirs.is_ended or (known is some(seen) and continues(seen, theirs))
    return if is_new and is_done_with { mine } else { found }
  }

  if theirs.is_ended { return found }
  if continues(ours, theirs) { return mine }

  // Giving up still counts if another tab has played on, unless that one has earned the verdict.
  if ours.is_ended and not theirs.is_complete() { theirs.end() }
  theirs
}
