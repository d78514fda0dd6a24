import ./helpers { docket, pool_on, tables_from_8 }

const guests = [Critic(7), Critic(8)]

// It keeps nothing, since a test reads the calls that were made.
type FakeMenuBook {}

FakeMenuBook is MenuBook {
  fn add(self, _dish: SavedDish) {}
  fn add_season(self, _season: Season) {}
}

with MenuBook = FakeMenuBook {}

test "the next critic has to wait for the third plate" {
  var evening = Evening(guests[0], true)
  for served in 0..3 {
    expect not evening.seat(guests[1])
    expect evening.sitting.critic == guests[0] and evening.sitting.served.size == served
    expect evening.serve(pool_on(guests[0].dream.dish), docket)
  }

  expect evening.seat(guests[1])
  expect evening.sitting.critic == guests[1] and evening.sitting.served.is_empty()
}

type Move = serve_bare | serve_pool | serve_dream | seat_next
type Moves = List<Move> where it.size <= 12

test "whatever the chef tries, the menu gets one dish from each finished sitting" (moves: Moves) {
  var evening = Evening(guests[0], true), seated = 0, plates = 0, is_perfect = false
  var finished = List<(Int, Bool)>()
  for move in moves {
    guest = guests[seated % 2]
    was_over = plates == 3 or is_perfect
    match move {
      :serve_bare => expect not evening.serve(Plating { dish: guest.dream.dish }, docket)
      :serve_pool | :serve_dream => {
        plating = if move == :serve_dream { guest.dream } else { pool_on(guest.dream.dish) }
        expect evening.serve(plating, docket) == not was_over
        if not was_over {
          plates += 1
          is_perfect = move == :serve_dream
          if plates == 3 or is_perfect { finished.push((guest.table_number, is_perfect)) }
        }
      }
      :seat_next => {
        expect evening.seat(guests[(seated + 1) % 2]) == was_over
        if was_over { (seated, plates, is_perfect) = (seated + 1, 0, false) }
      }
    }

    listed = MenuBook.add.calls.map(call => call.args.dish.listing)
    expect listed.map(dish => (Int(dish.table_number), dish.score == 100)) == finished
  }
}

test "a season starts before a sitting's first plate or after its last, and one at a time" {
  var evening = Evening(guests[0], true)
  for _ in 0..3 {
    expect evening.serve(pool_on(guests[0].dream.dish), docket)
    expect evening.can_start_season() == evening.sitting.is_over()
  }

  expect evening.start_season("a", guests[1]) and evening.sitting.critic == guests[1]
  expect not evening.start_season("b", guests[0])
  evening.end_season("b")
  expect evening.has_season_under_way()
  evening.end_season("a")
  expect evening.start_season("c", guests[0]) and evening.sitting.critic == guests[1]
}

test "a tab that gave up doesn't save a lost season, but ends it again if another tab does" {
  under_way = Season("first", guests[1])
  var tab = open_page(under_way), disk: Season? = copy under_way
  for deed in [Deed.give_up, :save] { carry_out(deed, 0, edit tab, edit disk) }
  _ = tab.catch_up(none)
  expect not tab.has_unsaved_season() and tab.season_to_keep() is none
  disk = under_way
  carry_out(:save, 0, edit tab, edit disk)
  expect disk?.is_ended == true and not tab.has_season_under_way()
}

type Deed = start | serve_poor | serve_perfect | next | give_up | save | hear | crash
type TabNumber = Int where 0 <= it <= 2
type Deeds = List<(TabNumber, Deed)> where it.size <= 40

fn open_page(disk: Season?) -> Evening {
  var evening = Evening(guests[1], false)
  _ = evening.catch_up(disk)
  evening
}

fn plate_ids(season: Season) -> List<Text> {
  season.sittings.flat_map(sitting => sitting.served.map(plate => plate.docket.id))
}

fn carry_out(deed: Deed, time: Int, edit tab: Evening, edit disk: Season?) {
  match deed {
    :start => _ = tab.start_season("{time}", guests[1])
    :serve_poor | :serve_perfect => {
      dream = tab.sitting.critic.dream
      plating = if deed == :serve_poor { pool_on(dream.dish) } else { dream }
      _ = tab.serve(plating, Docket { id: "{time}", time })
    }
    :next => {
      table = tables_from_8.get(tab.season?.sittings.size else 0) else return
      _ = tab.seat_in_season(Critic(table)) or tab.return_to_season()
    }
    :give_up => tab.end_season(tab.season?.id else "")
    :hear => _ = tab.catch_up(disk)
    :crash => tab = open_page(disk)
    :save => {
      _ = tab.catch_up(disk)
      if tab.has_unsaved_season() and copy tab.season is some(season) {
        disk = season
        tab.mark_saved(season)
      }

      expect tab.season_to_keep() == disk and not tab.has_unsaved_season()
    }
  }
}

// A tab may go any length of time without hearing of the others, or without managing to save.
test "whatever three tabs do, a saved plate stays saved, and has its dish" (deeds: Deeds) {
  set_time_limit(120s)
  var disk: Season? = Season("first", guests[1])
  var tabs = List.filled(3, open_page(disk))
  for time, (number, deed) in deeds {
    edit tab = tabs[number]
    before = disk else panic("a season is never removed")
    carry_out(deed, time, edit tab, edit disk)
    after = disk else panic("a season is never removed")
    if after.id == before.id {
      expect plate_ids(after).starts_with(plate_ids(before))
      expect after.is_ended or not before.is_ended
    } else {
      expect before.is_ended or deeds[..time].has((number, :give_up))
    }

    listed = MenuBook.add_season.calls.flat_map(call => call.args.season.dishes().map(it => it.id))
    expect after.dishes().all(dish => listed.has(dish.id))

    // Until somebody gives up, no plate that lost to another tab's is on the menu.
    if deeds[..=time].all(it => it.1 != :give_up) {
      expect Set.of(listed).size == after.dishes().size
    }
  }
}

// The Bool says whether the saved season is lost just before the deed.
type LossyDeeds = List<(Bool, TabNumber, Deed)> where it.size <= 40

test "whenever the saved season is lost, the next tab to save puts back the one that it has" (
  deeds: LossyDeeds,
) {
  set_time_limit(120s)
  var disk: Season? = Season("first", guests[1])
  var tabs = List.filled(3, open_page(disk))
  for time, (is_lost, number, deed) in deeds {
    if is_lost { disk = none }
    edit tab = tabs[number]
    (was, before) = (copy tab, copy disk)
    carry_out(deed, time, edit tab, edit disk)

    if before is some(sound) {
      after = disk else panic("no tab removes a season")
      if after.id == sound.id {
        expect plate_ids(after).starts_with(plate_ids(sound))
        expect after.is_ended or not sound.is_ended
      }
    } else if deed is :hear | :save {
      expect tab.sitting == was.sitting and tab.seating == was.seating
      expect tab.has_season_under_way() == was.has_season_under_way()
      if deed == :save and was.has_season_under_way() {
        expect disk == was.season
      } else {
        expect disk?.is_ended != false
      }
    }
  }
}
