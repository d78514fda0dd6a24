import ./helpers { docket, plate_for, season_of }

fn scores(season: Season) -> List<Int> { season.dishes().map(dish => Int(dish.listing.score)) }

test "only a finished sitting has a dish, and counts toward the total" {
  expect scores(season_of("AB")) == [] and season_of("AB").total() == 0
  expect scores(season_of("ABA ")) == [76] and season_of("ABA B").total() == 76
  expect scores(season_of("ABA ABA AS")) == [76, 29, 100] and season_of("ABA ABA AS").total() == 205
}

test "the next critic waits for the last to finish, and nobody gets a fourth plate" {
  var season = season_of("AB")
  expect not season.seat(Critic(9))
  plate = plate_for(Critic(8), 'A')
  expect season.serve(plate, docket) and not season.serve(plate, docket)
  expect season.seat(Critic(9))
}

test "a critic is turned away who repeats a dish, or doesn't disagree" {
  var season = season_of("S")
  expect not season.seat(Critic(8)) and not season.seat(Critic(13))
  expect season == season_of("S")
}

test "a season is complete once its fifth critic has finished" {
  expect not season_of("S S S S").is_complete() and not season_of("S S S S AA").is_complete()
  expect season_of("S S S S AAA").is_complete() and not season_of("S S S S AAA").has_vacancy()
}

test "a season that has ended takes no plate and no critic" {
  var season = season_of(each("A", "S"))
  season.end()
  expect not season.serve(plate_for(Critic(8), 'A'), docket)
  expect not season.seat(Critic(9))
}
