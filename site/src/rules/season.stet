// Five critics who disagree, one after another.
import ./critic { Critic }
import ./dish { Dish }
import ./lineup { disagrees, may_follow }
import ./menu { SavedDish, dish_for }
import ./plating { Plating }
import ./sitting { Docket, Sitting }
import ./survey { survey }

pub const critics_per_season = 5

// A season is ended by giving up, or by leaving its verdict.
pub type Season {
  pub readonly id: Text,
  pub readonly sittings: List<Sitting>,
  pub readonly is_ended: Bool,
}
  claim 1 <= @sittings.size <= critics_per_season
  claim every i in 0..@sittings.size - 1 { @sittings[i].is_over() }
  // Each critic orders a new dish, and disagrees with the one before.
  claim every later in 1..@sittings.size {
    disagrees(@sittings[later].critic.taste, @sittings[later - 1].critic.ideal())
      and every earlier in 0..later {
        @sittings[earlier].critic.dream.dish != @sittings[later].critic.dream.dish
      }
  }
  // No critic is changed, no plate is taken back, and a season that has ended stays as it is.
  claim every method { keeps_all_of(self, old self) }
  claim every method {
    if old @is_ended { identical(self, old self) }
  }

pub spec fn keeps_all_of(season: Season, earlier: Season) -> Bool {
  season.id == earlier.id
    and earlier.sittings.size <= season.sittings.size
    and every i, was in earlier.sittings {
      identical(season.sittings[i].critic, was.critic)
        and was.served.size <= season.sittings[i].served.size
        and every j, plate in was.served { identical(season.sittings[i].served[j], plate) }
    }
}

pub fn Season.new(id: Str, critic: Critic) -> Season {
  claim result.id == id and not result.is_ended and result.sittings.size == 1
  claim identical(result.sitting().critic, critic) and result.sitting().served.is_empty()

  Season { id, sittings: [Sitting(critic)], is_ended: false }
}

// The sitting of the critic who's at the table.
pub fn Season.sitting(self) -> read Sitting { @sittings[@sittings.size - 1] }

pub fn Season.is_complete(self) -> Bool {
  claim result == (@sittings.count(sitting => sitting.is_over()) == 5)

  @sittings.size == critics_per_season and @sitting().is_over()
}

pub fn Season.dishes_ordered(self) -> List<Dish> { @sittings.map(it => it.critic.dream.dish) }

// Returns false if the critic has finished, or if there's no sauce on the plate.
pub fn Season.serve(edit self, plating: Plating, docket: Docket) -> Bool {
  spec before = old @sitting()
  claim result == (not @is_ended and not before.is_over() and survey(plating) is not none)
  claim @sittings.size == old @sittings.size and @is_ended == old @is_ended
  claim @sitting().served.size == before.served.size + (if result { 1 } else { 0 })
  claim if result {
    identical(@sitting().served[before.served.size].plating, plating)
  }

  last = @sittings.size - 1
  not @is_ended and @sittings[last].serve(plating, docket)
}

// Whether the seated critic has finished, and there's another to come.
pub fn Season.has_vacancy(self) -> Bool {
  not @is_ended and @sitting().is_over() and @sittings.size < critics_per_season
}

// Returns false if there's no vacancy, or if this critic may not come next.
pub fn Season.seat(edit self, critic: Critic) -> Bool {
  claim result
    == (old @has_vacancy() and may_follow(critic, old @sitting().critic, old @dishes_ordered()))
  claim if result {
    identical(@sitting().critic, critic) and @sitting().served.is_empty() and not @is_ended
  } else {
    identical(self, old self)
  }

  if not @has_vacancy() or not may_follow(critic, @sitting().critic, @dishes_ordered()) {
    return false
  }

  @sittings.push(Sitting(critic))
  true
}

pub fn Season.end(edit self) {
  claim @is_ended and identical(@sittings, old @sittings)

  @is_ended = true
}

// The best plate of each sitting that has finished, in order.
pub fn Season.dishes(self) -> List<SavedDish> {
  claim result.size == @sittings.count(sitting => sitting.is_over())
  claim every i, dish in result { identical(some(dish), dish_for(@sittings[i])) }

  var dishes = List<SavedDish>()
  for sitting in @sittings {
    if dish_for(sitting) is some(dish) { dishes.push(dish) }
  }

  dishes
}

// The dishes that a menu with these ids still needs. A change to the measuring can change which of
// a sitting's plates is best, so any of them may be the one that's listed.
pub fn Season.dishes_missing_from(self, ids: [Text]) -> List<SavedDish> {
  // No sitting gets a second dish, and none that has finished is left without one.
  claim every dish in result {
    any sitting in @sittings {
      identical(some(dish), dish_for(sitting))
        and every plate in sitting.served { not ids.has(plate.docket.id) }
    }
  }

  claim every sitting in @sittings {
    not sitting.is_over()
      or (any plate in sitting.served { ids.has(plate.docket.id) })
      or any dish in result { identical(some(dish), dish_for(sitting)) }
  }

  @sittings
    .filter(sitting => sitting.served.all(plate => not ids.has(plate.docket.id)))
    .filter_map(dish_for)
}

pub fn Season.total(self) -> Int { @dishes().sum(dish => dish.listing.score) }
