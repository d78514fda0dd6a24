// One critic after another, alone or in a season, each of whom stays until they've finished.
import ./critic { Critic }
import ./menu { SavedDish, dish_for }
import ./plating { Plating }
import ./season { Season }
import ./sitting { Docket, Sitting }
import ./survey { survey }

// Wherever the menu is kept. Adding what's there already changes nothing.
pub port MenuBook {
  add(dish: SavedDish) keeps
  add_season(season: Season) keeps
}

// What the sitting at the table is part of.
pub type Seating = lone | in_season

pub type Evening {
  pub readonly sitting: Sitting,
  pub readonly seating: Seating,
  // The latest season, which may have ended.
  pub readonly season: Season?,
}
  claim if @seating == :in_season {
    @season is some(season) and not season.is_ended and identical(@sitting, season.sitting())
  }
  // Until a sitting is over, its critic stays, and no plate is taken back.
  claim every method {
    if not old @sitting.is_over() {
      identical(@sitting.critic, old @sitting.critic)
        and old @sitting.served.size <= @sitting.served.size
        and every i, plate in old @sitting.served { identical(@sitting.served[i], plate) }
    }
  }
  // A lone sitting's dish goes on the menu as it ends, once, and at no other time.
  claim every method {
    spec has_ended = old @seating == :lone and @sitting.is_over() and not old @sitting.is_over()
    MenuBook.add.calls.size == (if has_ended { 1 } else { 0 })
  }
  claim every method {
    every MenuBook.add(dish) returned _ { identical(some(dish), dish_for(@sitting)) }
  }

pub fn Evening.new(critic: Critic) -> Evening {
  claim identical(result.sitting.critic, critic) and result.sitting.served.is_empty()

  Evening { sitting: Sitting(critic), seating: :lone, season: none }
}

pub fn Evening.has_season_under_way(self) -> Bool {
  @season is some(season) and not season.is_ended
}

// Returns false if the critic has finished, or if there's no sauce on the plate.
pub fn Evening.serve(edit self, plating: Plating, docket: Docket) -> Bool {
  claim result == (not old @sitting.is_over() and survey(plating) is not none)
  claim @sitting.served.size == old @sitting.served.size + (if result { 1 } else { 0 })
  claim if result {
    identical(@sitting.served[@sitting.served.size - 1].plating, plating)
  }

  // A lone sitting never counts toward a season.
  claim @seating == old @seating
  claim if @seating == :lone { identical(@season, old @season) }

  if @seating == :in_season and edit @season is some(season) {
    if not season.serve(plating, docket) { return false }
    @sitting = season.sitting()
    MenuBook.add_season(season)
  } else {
    if not @sitting.serve(plating, docket) { return false }
    if dish_for(@sitting) is some(dish) { MenuBook.add(dish) }
  }

  true
}

// Seats another lone critic. Returns false if the present one hasn't finished, or if there's a
// season under way.
pub fn Evening.seat(edit self, critic: Critic) -> Bool {
  claim result == (old @sitting.is_over() and not old @has_season_under_way())
  claim if result {
    identical(@sitting.critic, critic) and @sitting.served.is_empty()
  } else {
    identical(@sitting, old @sitting)
  }

  if not @sitting.is_over() or @has_season_under_way() { return false }
  @sitting = Sitting(critic)
  true
}

pub fn Evening.can_start_season(self) -> Bool {
  not @has_season_under_way() and (@sitting.served.is_empty() or @sitting.is_over())
}

// The seated critic opens it, or the newcomer if that one has finished.
pub fn Evening.start_season(edit self, id: Str, newcomer: Critic) -> Bool {
  // There's one season at a time.
  claim if old @has_season_under_way() { not result }
  claim result == old @can_start_season()
  claim if not result { identical(self, old self) }
  claim if result {
    @seating == :in_season
      and @sitting.served.is_empty()
      and (@season is some(season) and season.sittings.size == 1)
  }

  if not @can_start_season() { return false }
  season = Season(id, if @sitting.is_over() { newcomer } else { @sitting.critic })
  @join(season)
  true
}

// Returns false unless this critic may come next in the season.
pub fn Evening.seat_in_season(edit self, critic: Critic) -> Bool {
  claim if result {
    identical(@sitting.critic, critic) and @sitting.served.is_empty()
  }

  var season = @season else return false
  if @seating != :in_season or not season.seat(critic) { return false }
  @join(season)
  true
}

// Returns false unless a lone sitting has finished, and there's a season to return to.
pub fn Evening.return_to_season(edit self) -> Bool {
  claim result == (old @seating == :lone and old @sitting.is_over() and old @has_season_under_way())
  claim identical(@season, old @season) and (if result { @seating == :in_season })

  season = @season else return false
  if @seating != :lone or not @sitting.is_over() or season.is_ended { return false }
  @join(season)
  true
}

// Ends the season that has this id, if it's under way. The critic stays, with the same plates.
pub fn Evening.end_season(edit self, id: Str) {
  claim identical(@sitting, old @sitting)
  claim if old @season?.id == id { not @has_season_under_way() } else { identical(self, old self) }

  if edit @season is some(season) and season.id == id {
    @seating = :lone
    season.end()
  }
}

fn Evening.join(edit self, take season: Season) {
  @sitting = season.sitting()
  @season = season
  @seating = :in_season
}
