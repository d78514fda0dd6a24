import ./helpers { ended, season_of }

fn body_of(season: Season) -> Text { text_of(season).cut(' ').1 else panic("it has no checksum") }

test "a season is read back just as it was" {
  season = season_of(each("", "AB", "ABA ", "ABA AS S BBB S"))
  expect season_from(text_of(season)) == season
  expect season_from(text_of(ended(season))) == ended(season)
}

test "a season that couldn't have been played isn't read" {
  (sound, damaged) = each(
    (`"table_number":9`, `"table_number":13`),
    (`"table_number":9`, `"table_number":0`),
    (`"dish":"beef"`, `"dish":"maki"`),
    (`"is_ended":false`, `"is_ended":"no"`),
    (`"sittings":[`, `"sittings":[],"lost":[`),
    (`"y":-`, `"y":-9`),
  )

  body = body_of(season_of("ABA "))
  expect body.contains(sound) and season_from(sealed(body.replace(sound, damaged))) is none
}

test "nor is one with a plate too many or too few, or one that's cut short" {
  text = text_of(season_of("ABA A"))
  var saved = json.decode<SavedSeason>(body_of(season_of("ABA A")))
  edit plates = saved.sittings[0].plates
  if each(true, false) { plates.push(copy plates[0]) } else { plates.truncate(2) }
  expect season_from(sealed(json.encode(saved))) is none
  expect season_from(text[..text.size - 1]) is none and season_from("") is none
}

test "nor is one that could have been played, but has had a digit changed" {
  text = text_of(season_of("A"))
  expect text.contains(`"y":-9`) and season_from(text.replace(`"y":-9`, `"y":-8`)) is none
}

test "a tab that's ahead keeps its plates, and one that's behind or beaten takes what's saved" {
  known = season_of("AA")
  expect settled(season_of("AAB A"), known, known) == season_of("AAB A")
  expect settled(known, known, season_of("AAB A")) == season_of("AAB A")
  expect settled(season_of("AAB A"), known, season_of("AAA")) == season_of("AAA")
  expect settled(none, none, known) == known
}

test "a season that has ended or been replaced isn't brought back" {
  (known, ahead, next) = (season_of("A"), season_of("AB"), season_of("", id: "summer"))
  expect settled(ahead, known, ended(known)) == ended(known)
  expect settled(ahead, known, next) == next and settled(ahead, known, ended(next)) == ended(next)
}

test "a tab keeps its own season if none is saved" {
  known = season_of("A")
  for mine in [known, season_of("AB"), ended(known)] { expect settled(mine, known, none) == mine }
}

test "a new season replaces only one that has ended, or that this tab has seen all of" {
  (earlier, next) = (season_of("A"), season_of("", id: "summer"))
  expect settled(next, none, none) == next and settled(next, none, ended(earlier)) == next
  expect settled(next, earlier, earlier) == next
  expect settled(next, none, earlier) == earlier
  expect settled(next, earlier, season_of("AB")) == season_of("AB")
}

test "giving up keeps another tab's later plates, and doesn't undo its verdict" {
  known = season_of("S S S S A")
  expect settled(ended(known), known, season_of("S S S S AB")) == ended(season_of("S S S S AB"))
  expect settled(ended(known), known, season_of("S S S S AS")) == season_of("S S S S AS")
}
