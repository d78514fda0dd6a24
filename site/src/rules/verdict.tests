import ./helpers { season_of }

fn verdict_after(plates: Str) -> SeasonVerdict {
  verdict_on(season_of(plates)) else panic("the season isn't complete")
}

fn scores(verdict: SeasonVerdict) -> List<Int> { verdict.listings.map(it => Int(it.score)) }

fn losses(verdict: SeasonVerdict) -> Text {
  verdict.losses.map(loss => "{loss.aspect.name} {loss.marks}").join(", ")
}

test "a verdict adds up the best plates, and what each measurement cost them" {
  verdict = verdict_after("ABA ABA ABA ABA AAA")
  expect scores(verdict) == [76, 29, 62, 44, 26] and verdict.total() == 237
  expect losses(verdict) == "sweep 113, spots 73, balance 46, space 31"

  plain = verdict_after("AAA AAA AAA AAA AAA")
  expect scores(plain) == [25, 2, 62, 0, 26] and plain.total() == 115
  expect losses(plain) == "sweep 113, balance 107, space 92, spots 73"
}

test "a measurement that cost nothing isn't listed" {
  expect verdict_after("S S S S AS").total() == 500 and losses(verdict_after("S S S S AS")) == ""
  expect losses(verdict_after("BBB S S S S")) == "sweep 20, space 4"
}

test "equal losses are in a review's order" {
  found = Aspect.all.map(aspect => Loss { aspect, marks: if aspect == :spots { 9 } else { 4 } })
  expect largest_first(found).map(loss => loss.aspect) == [:spots, :balance, :space, :sweep]
}

test "there's no verdict until the last plate" {
  expect verdict_on(season_of(each("", "S S S S", "S S S S AA"))) is none
}

expect [0, 399, 400, 449, 450, 479, 480, 500].map(total => Int(stars_for(total)))
  == [0, 0, 1, 1, 2, 2, 3, 3]

test "the best season has the highest total, and is the earlier of equals" {
  (poor, early) = (verdict_after("AAA S S S S"), verdict_after("BBB S S S S"))
  late = SeasonVerdict { ..early, season_id: "winter", added: early.added + 1 }
  expect best_of([]) is none and best_of([poor, late]) == late
  expect best_of([poor, late, early]) == early and best_of([early, late, poor]) == early
}

test "a saved verdict that doesn't make 500 can't be read" {
  text = json.encode(verdict_after("BBB S S S S"))
  expect json.try_decode<SeasonVerdict>(text)?.total() == 476
  expect json.try_decode<SeasonVerdict>(text.replace(`"score":76`, `"score":96`)) is none
}
