import ./helpers { docket, pool_on }

const guests = [Critic(7), Critic(8)]

// It keeps nothing, since a test reads the calls that were made.
type FakeMenuBook {}

FakeMenuBook is MenuBook {
  fn add(self, _dish: SavedDish) {}
  fn add_season(self, _season: Season) {}
}

with MenuBook = FakeMenuBook {}

test "the next critic has to wait for the third plate" {
  var evening = Evening(guests[0], true)
  for served in 0..3 {
    expect not evening.seat(guests[1])
    expect evening.sitting.critic == guests[0] and evening.sitting.served.size == served
    expect evening.serve(pool_on(guests[0].dream.dish), docket)
  }

  expect evening.seat(guests[1])
  expect evening.sitting.critic == guests[1] and evening.sitting.served.is_empty()
}

type Move = serve_bare | serve_pool | serve_dream | seat_next
type Moves = List<Move> where it.size <= 12

test "whatever the chef tries, the menu gets one dish from each finished sitting" (moves: Moves) {
  var evening = Evening(guests[0], true), seated = 0, plates = 0, is_perfect = false
  var finished = List<(Int, Bool)>()
  for move in moves {
    guest = guests[seated % 2]
    was_over = plates == 3 or is_perfect
    match move {
      :serve_bare => expect not evening.serve(Plating { dish: guest.dream.dish }, docket)
      :serve_pool | :serve_dream => {
        plating = if move == :serve_dream { guest.dream } else { pool_on(guest.dream.dish) }
        expect evening.serve(plating, docket) == not was_over
        if not was_over {
          plates += 1
          is_perfect = move == :serve_dream
          if plates == 3 or is_perfect { finished.push((guest.table_number, is_perfect)) }
        }
      }
      :seat_next => {
        expect evening.seat(guests[(seated + 1) % 2]) == was_over
        if was_over { (seated, plates, is_perfect) = (seated + 1, 0, false) }
      }
    }

    listed = MenuBook.add.calls.map(call => call.args.dish.listing)
    expect listed.map(dish => (Int(dish.table_number), dish.score == 100)) == finished
  }
}

test "a season starts before a sitting's first plate or after its last, and one at a time" {
  var evening = Evening(guests[0], true)
  for _ in 0..3 {
    expect evening.serve(pool_on(guests[0].dream.dish), docket)
    expect evening.can_start_season() == evening.sitting.is_over()
  }

  expect evening.start_season("a", guests[1]) and evening.sitting.critic == guests[1]
  expect not evening.start_season("b", guests[0])
  evening.end_season("b")
  expect evening.has_season_under_way()
  evening.end_season("a")
  expect evening.start_season("c", guests[0]) and evening.sitting.critic == guests[1]
}
