import random
import ./aspect { Readings }
import ./critic { Critic, TableNumber }
import ./dish { Dish }
import ./flick { Flick }
import ./landing { fling }
import ./plating { Dab, Plating, Splash, Stroke }
import ./point { Point, point }
import ./sauce { Sauce }
import ./season { Season }
import ./sitting { Docket }
import ./survey { survey }

// For a test that doesn't tell plates apart.
pub const docket = Docket { id: "a", time: 1 }

// A plate with one round pool of sauce, above the food.
pub fn pool_on(dish: Dish, radius: F64 = 20.0) -> Plating {
  stroke = Stroke { dabs: [Dab { at: point(0.0, -90.0), radius }] }
  Plating { dish, splashes: [Splash { sauce: :beetroot, strokes: [stroke] }] }
}

pub fn stroke_through(radius: F64, places: [(F64, F64)]) -> Stroke {
  Stroke { dabs: places.map(((x, y)) => Dab { at: point(x, y), radius }) }
}

pub fn drop(x: F64, y: F64, radius: F64) -> Stroke { stroke_through(radius, [(x, y)]) }

// The plate's area is 61,575 mm², and the three ravioli cover 6,871 of that. They're centered on
// (-32, -24), (34, -12) and (-8, 40), and each has a radius of 27.
pub fn measure(strokes: List<Stroke>) -> Readings? {
  plating = Plating { dish: :ravioli, splashes: [Splash { sauce: :chili, strokes }] }
  survey(plating).map(found => found.readings())
}

// A straight, gentle swipe.
pub fn beetroot_ribbon(dish: Dish, from: Point, to: Point, seed: Int) -> Plating {
  var rng = random.new(seed)
  guides = [from, from.toward(to, 1.0 / 3.0), from.toward(to, 2.0 / 3.0), to]
  Plating {
    dish,
    splashes: [fling(:beetroot, Flick { guides, snap: 0.0 }, dish.morsels(), edit rng)],
  }
}

// The tests have three stock plates, A, B and C, each of which is a few taps of one sauce.
pub data Recipe { sauce: Sauce, taps: List<(F64, F64)> }

// Most tests are at table 8, whose critic likes a balance of 28 to 42 mm (for 40 marks), 75 to 77%
// of the plate bare (15), up to 2 spots (25) and a sweep of 146 to 176 mm (20). The plate is
// 61,575 mm², and their beef covers 5,919. The marks below are that critic's.
pub fn recipe(letter: Char) -> Recipe {
  match letter {
    // One pool of 900 mm² is 90 mm off center and leaves 89% bare, for 0 + 0 + 25 + 0 = 25.
    'A' => Recipe { sauce: :balsamic, taps: [(0.0, -90.0)] }

    // Three pools of 2,400 mm² are 33 mm off center and leave 79% bare, for 40 + 11 + 25 + 0 = 76.
    'B' => Recipe { sauce: :beetroot, taps: [(-100.0, 0.0), (100.0, 0.0), (0.0, 99.0)] }

    // One pool of 1,650 mm² is 80 mm off center and leaves 88% bare, for 2 + 0 + 25 + 0 = 27.
    'C' => Recipe { sauce: :saffron, taps: [(-48.0, 64.0)] }
    else => panic("only plates A, B and C can be made by tapping")
  }
}

// A stock plate, or for the letter S, the critic's secret plate.
pub fn plate_for(critic: Critic, letter: Char) -> Plating {
  if letter == 'S' { return critic.dream }
  (stock, dish) = (recipe(letter), critic.dream.dish)
  var rng = random.new(1), plating = Plating { dish }
  for (x, y) in stock.taps {
    flick = Flick { guides: [point(x, y); 4], snap: 0.0 }
    plating.splashes.push(fling(stock.sauce, flick, dish.morsels(), edit rng))
  }

  plating
}

pub const tables_from_8: List<TableNumber> = [8, 9, 10, 17, 33]

// A season from table 8. In `plates`, such as "ABA S A", each letter serves that plate, and each
// space seats the next critic.
pub fn season_of(plates: Str, id: Str = "spring") -> Season {
  var season = Season(id, Critic(8)), time = 0
  for letter in plates.chars {
    time += 1
    if letter == ' ' {
      expect season.seat(Critic(tables_from_8[season.sittings.size]))
    } else {
      plating = plate_for(season.sitting().critic, letter)
      expect season.serve(plating, Docket { id: "{id} {time}{letter}", time })
    }
  }

  season
}

pub fn ended(take season: Season) -> Season {
  season.end()
  season
}
