import ./helpers { pool_on }

const first_guest = Critic(7)
const second_guest = Critic(8)

test "the next critic has to wait for the third plate" {
  var evening = Evening(first_guest)
  for served in 0..3 {
    expect not evening.seat(second_guest)
    expect evening.sitting.critic == first_guest and evening.sitting.served.size == served
    expect evening.serve(pool_on(first_guest.dream.dish))
  }

  expect evening.seat(second_guest)
  expect evening.sitting.critic == second_guest and evening.sitting.served.is_empty()
}
