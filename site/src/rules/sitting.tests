import ./helpers { docket, pool_on }

const guest = Critic(7)
const pool = pool_on(guest.dream.dish)

test "the same plate gets the same review three times, and a fourth is refused" {
  var sitting = Sitting(guest)
  for _ in 0..3 { expect not sitting.is_over() and sitting.serve(pool, docket) }
  expect sitting.is_over() and not sitting.serve(pool, docket)
  expect sitting.served.map(plate => plate.review) == List.filled(3, sitting.served[0].review)
  expect sitting.best() == 0
}

test "a plate with no sauce isn't served, and doesn't use up a try" {
  var sitting = Sitting(guest)
  expect not sitting.serve(Plating { dish: guest.dream.dish }, docket)
  expect sitting.served.is_empty() and sitting.best() is none
}

test "a perfect plate ends the sitting early" {
  var sitting = Sitting(guest)
  expect sitting.serve(pool, docket) and sitting.serve(guest.dream, docket)
  expect sitting.is_over() and not sitting.serve(pool, docket)
  expect sitting.best() == 1
}
