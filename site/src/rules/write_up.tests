import ./helpers { docket, pool_on }
import ./point { point }
import ./sitting { Sitting }

expect [
  point(0.0, -9.0), point(9.0, 0.0), point(0.0, 9.0), point(-9.0, 0.0), point(-5.0, -9.0),
].map(clock_hour) == [12, 3, 6, 9, 11]

test "each hour is a twelfth of the way round, clockwise from the far side" {
  hour = each(1..=12)
  turn = (F64(hour) + each(-0.45, 0.0, 0.45)) / 12.0 * tau
  expect clock_hour(point(turn.sin(), -turn.cos()) * 50.0) == hour
}

test "a finding says which way the sauce leans, unless it hardly does" {
  findings = [4, 5].map(reading => {
    mark = Mark { aspect: :balance, reading, verdict: :just_right, points: 20, worth: 20 }
    remark_on(mark, point(-F64(reading), 0.0), 0).finding
  })

  expect findings == ["4 mm off center.", "5 mm off center, toward 9 o'clock."]
}

fn order(aspect: Aspect, verdict: Verdict, points: Size) -> Text? {
  order_for(Mark { aspect, reading: 10, verdict, points, worth: 20 })
}

test "an order says which way to go, and roughly how far" {
  expect order(:balance, :too_low, 19) == "Slightly more lopsided."
  expect order(:balance, :too_high, 16) == "Slightly more centered."
  expect order(:space, :too_low, 15) == "Distinctly more bare plate."
  expect order(:space, :too_high, 8) == "Distinctly less bare plate."
  expect order(:spots, :too_low, 7) == "Far more spots."
  expect order(:spots, :too_high, 0) == "Far fewer spots."
  expect order(:sweep, :too_low, 0) == "Far longer."
  expect order(:sweep, :too_high, 19) == "Slightly shorter."
}

test "the same plate three times gets the same findings in fresh words" {
  var sitting = Sitting(Critic(each(1..9)))
  for _ in 0..3 { expect sitting.serve(pool_on(:beef), docket) }
  write_ups = List.filled_by(3, i => write_up(sitting.critic, sitting.served[i], i))
  expect Set.of(write_ups.map(it => it.headline)).size == 3
  expect Set.of(write_ups.map(it => it.closing)).size == 3
  expect Set.of(write_ups.flat_map(it => it.remarks.map(remark => remark.barb))).size == 12

  // The pool covers 1,257 mm² and the food 5,919, of 61,575.
  findings = write_ups.flat_map(it => it.remarks.map(remark => remark.finding))
  expect Set.of(findings).keys().sorted() == [
    "0 mm of unbroken line.",
    "0 spots on the loose.",
    "88% of the plate is bare.",
    "90 mm off center, toward 12 o'clock.",
  ]
}

test "a critic who's given a perfect plate doesn't demand another" {
  var sitting = Sitting(Critic(8))
  expect sitting.serve(Critic(8).dream, docket)
  perfect = write_up(sitting.critic, sitting.served[0], 0)
  expect perfect.closing == farewell(sitting.critic.manner)
  expect perfect.remarks.all(remark => remark.order is none)
}
