import random
import ./dish { Dish }
import ./flick { Snap }
import ./grid { Grid }
import ./plating { Plating }
import ./point { Point, point }
import ./strand { bead_count }

fn straight(from: Point, to: Point, snap: Snap) -> Flick {
  Flick { guides: [from, from.toward(to, 1.0 / 3.0), from.toward(to, 2.0 / 3.0), to], snap }
}

// A flick of 140 mm along the top of the plate, where there's no food.
fn across(sauce: Sauce, snap: Snap, seed: Int = 1) -> Splash {
  var rng = random.new(seed)
  fling(sauce, straight(point(-70.0, -90.0), point(70.0, -90.0), snap), [], edit rng)
}

fn area(splash: Splash) -> F64 {
  F64(Grid(Plating { dish: :maki, splashes: [splash] }).count(:sauce))
}

test "a gentle flick of a thick sauce lands in one piece, where it was aimed" {
  dabs = across(:beetroot, 0.0).strokes[0].dabs
  expect dabs[0].at.distance_to(point(-70.0, -90.0)) < 12.0
  expect dabs[dabs.size - 1].at.distance_to(point(70.0, -90.0)) < 20.0
  expect dabs.all(dab => dab.at.y.is_near(-90.0, 8.0))
}

test "more snap and runnier sauce both make more drops" (seed: u8) {
  expect across(:chili, 1.0, seed: seed).strokes.size > across(:chili, 0.0, seed: seed).strokes.size
  expect across(:basil, 0.2, seed: seed).strokes.size
    > across(:balsamic, 0.2, seed: seed).strokes.size
}

test "a spoonful covers about its own area, whether it's dropped or drawn out" (sauce: Sauce) {
  var rng = random.new(1)
  spot = point(0.0, -90.0)
  pool = fling(sauce, straight(spot, spot, 0.0), [], edit rng)
  expect pool.strokes.size == 1
  expect pool.strokes[0].dabs.all(dab => dab.at.distance_to(spot) < 0.01)
  expect 0.85 < area(pool) / sauce.spread < 1.3
  expect 0.85 < area(across(sauce, 0.0)) / sauce.spread < 1.5
}

type Coordinate = Int where -600 <= it <= 600
type Percent = Int where 0 <= it <= 100

test "however wild the flick, every bead lands, and none stays on the food" (
  sauce: Sauce,
  dish: Dish,
  places: [(Coordinate, Coordinate); 4],
  snap: Percent,
  seed: u8,
) {
  guides = places.map(((x, y)) => point(F64(x), F64(y)))
  flick = Flick { guides: [guides[0], guides[1], guides[2], guides[3]], snap: F64(snap) / 100.0 }
  var rng = random.new(seed)
  dabs = fling(sauce, flick, dish.morsels(), edit rng).strokes.flat_map(stroke => stroke.dabs)
  expect dabs.size == bead_count
  for morsel in dish.morsels() {
    expect dabs.all(dab => dab.at.distance_to(morsel.at) >= morsel.radius)
  }
}

// The critic sees the plate in whole millimeters, and a hairline could slip between them.
test "even the thinnest stroke is seen as one patch, and the smallest drop is seen" (
  sauce: Sauce,
  seed: u8,
) {
  var rng = random.new(seed)
  splash = fling(sauce, straight(point(-100.0, 20.0), point(50.0, 110.0), 0.0), [], edit rng)
  for stroke in splash.strokes {
    if stroke.dabs.any(dab => dab.at.length() > 130.0 or dab.at.y < dab.at.x / 2.0 + 45.0) {
      continue
    }

    plating = Plating { dish: :maki, splashes: [Splash { sauce, strokes: [stroke] }] }
    expect Grid(plating).islands().map(island => island.area >= 3) == [true]
  }
}
