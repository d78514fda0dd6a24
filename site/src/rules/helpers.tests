import random
import ./critic { Critic, TableNumber }
import ./dish { Dish }
import ./flick { Flick }
import ./landing { fling }
import ./plating { Dab, Plating, Splash, Stroke }
import ./point { Point, point }
import ./sauce { Sauce }
import ./season { Season }
import ./sitting { Docket }

// For a test that doesn't tell plates apart.
pub const docket = Docket { id: "a", time: 1 }

// A plate with one round pool of sauce, above the food.
pub fn pool_on(dish: Dish, radius: F64 = 20.0) -> Plating {
  stroke = Stroke { dabs: [Dab { at: point(0.0, -90.0), radius }] }
  Plating { dish, splashes: [Splash { sauce: :beetroot, strokes: [stroke] }] }
}

fn tapped(dish: Dish, sauce: Sauce, places: [(F64, F64)]) -> Plating {
  var rng = random.new(1), plating = Plating { dish }
  for (x, y) in places {
    flick = Flick { guides: [point(x, y); 4], snap: 0.0 }
    plating.splashes.push(fling(sauce, flick, dish.morsels(), edit rng))
  }

  plating
}

// A straight, gentle swipe.
pub fn beetroot_ribbon(dish: Dish, from: Point, to: Point, seed: Int) -> Plating {
  var rng = random.new(seed)
  guides = [from, from.toward(to, 1.0 / 3.0), from.toward(to, 2.0 / 3.0), to]
  Plating {
    dish,
    splashes: [fling(:beetroot, Flick { guides, snap: 0.0 }, dish.morsels(), edit rng)],
  }
}

// The letters are the tickets' plates A, B and C, and S for the critic's secret plate.
pub fn plate_for(critic: Critic, letter: Char) -> Plating {
  match letter {
    'A' => tapped(critic.dream.dish, :balsamic, [(0.0, -90.0)])
    'B' => tapped(critic.dream.dish, :beetroot, [(-100.0, 0.0), (100.0, 0.0), (0.0, 99.0)])
    'C' => tapped(critic.dream.dish, :saffron, [(-48.0, 64.0)])
    else => critic.dream
  }
}

pub const tables_from_8: List<TableNumber> = [8, 9, 10, 17, 33]

// A season from table 8. In `plates`, such as "ABA S A", each space seats the next critic.
pub fn season_of(plates: Str, id: Str = "spring") -> Season {
  var season = Season(id, Critic(8)), time = 0
  for letter in plates.chars {
    time += 1
    if letter == ' ' {
      expect season.seat(Critic(tables_from_8[season.sittings.size]))
    } else {
      plating = plate_for(season.sitting().critic, letter)
      expect season.serve(plating, Docket { id: "{id} {time}{letter}", time })
    }
  }

  season
}

pub fn ended(take season: Season) -> Season {
  season.end()
  season
}
