const fussy = Taste {
  balance: Liking { low: 10, high: 20, worth: 10 },
  space: Liking { low: 70, high: 74, worth: 20 },
  spots: Liking { low: 0, high: 2, worth: 30 },
  sweep: Liking { low: 200, high: 240, worth: 40 },
}

fn summary(review: Review) -> List<Text> {
  review.marks.map(mark => "{mark.aspect.name} {mark.verdict.name} {mark.points}")
}

test "faults are listed by the marks that they cost, and not by what they're worth" {
  review = judge(fussy, Readings { balance: 95, space: 72, spots: 12, sweep: 185 })
  expect summary(review)
    == ["spots too_high 10", "balance too_high 0", "sweep too_low 34", "space just_right 20"]
  expect review.score == 64
}

test "the ends of a liking earn full marks" {
  expect judge(fussy, Readings { balance: 10, space: 74, spots: 0, sweep: 240 }).score == 100
}

test "the smallest miss costs a mark, and equal faults keep the usual order" {
  review = judge(fussy, Readings { balance: 9, space: 70, spots: 2, sweep: 241 })
  expect summary(review)
    == ["balance too_low 9", "sweep too_high 39", "space just_right 20", "spots just_right 30"]
  expect review.score == 98
}

test "a hopeless plate scores nothing, and never less" {
  expect judge(fussy, Readings { balance: 140, space: 0, spots: 9999, sweep: 0 }).score == 0
}

fn points(aspect: Aspect, readings: Readings) -> Int? {
  judge(fussy, readings).marks.first_where(mark => mark.aspect == aspect)?.points
}

test "marks run out at a miss of 40 mm of balance, 8% of space, 15 spots or 100 mm of sweep" {
  nearly = Readings { balance: 20 + 36, space: 70 - 7, spots: 2 + 14, sweep: 200 - 97 }
  expect Aspect.all.map(aspect => points(aspect, nearly)) == [1, 2, 2, 1]
  about_half = Readings { balance: 20 + 20, space: 74 + 4, spots: 2 + 7, sweep: 240 + 50 }
  expect Aspect.all.map(aspect => points(aspect, about_half)) == [5, 10, 16, 20]
  beyond = Readings { balance: 20 + 40, space: 70 - 8, spots: 2 + 15, sweep: 200 - 100 }
  expect judge(fussy, beyond).score == 0
}
