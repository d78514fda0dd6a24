import ./plating { Dab, Splash, Stroke }
import ./point { point }

fn line(radius: F64, places: [(F64, F64)]) -> Stroke {
  Stroke { dabs: places.map(((x, y)) => Dab { at: point(x, y), radius }) }
}

fn drop(x: F64, y: F64, radius: F64) -> Stroke { line(radius, [(x, y)]) }

// The plate's area is 61,575 mm², and the three ravioli cover 6,871 of that. They're centered on
// (-32, -24), (34, -12) and (-8, 40), and each has a radius of 27.
fn measure(strokes: List<Stroke>) -> Readings? {
  plating = Plating { dish: :ravioli, splashes: [Splash { sauce: :chili, strokes }] }
  survey(plating).map(found => found.readings())
}

test "there's nothing to review if the sauce is absent, off the plate or under the food" {
  expect measure([]) is none
  expect measure([drop(150.0, 150.0, 20.0), drop(-900.0, 0.0, 20.0)]) is none
  expect measure([drop(34.0, -12.0, 20.0)]) is none
}

test "one pool is measured where it lies" {
  // It covers 2,827 mm², which leaves 84.2% bare.
  expect measure([drop(60.0, 80.0, 30.0)])
    == Readings { balance: 100, space: 84, spots: 0, sweep: 0 }
}

test "a larger pool pulls the balance harder" {
  // The areas are as 4 to 1, so the center is at (4 × 100 − 100) / 5.
  expect measure([drop(100.0, 0.0, 20.0), drop(-100.0, 0.0, 10.0)])?.balance == 60
}

test "sauce on top of sauce covers nothing more" {
  pool = drop(60.0, 80.0, 30.0)
  expect measure([pool, pool, pool]) == measure([pool])
}

test "a spot is small, alone and on the plate" {
  alone = [drop(0.0, -100.0, 2.0), drop(30.0, -100.0, 6.5)]
  too_large = drop(-60.0, -90.0, 7.5)
  touching_it = drop(-52.0, -90.0, 3.0)
  on_the_counter = drop(130.0, 130.0, 3.0)
  expect measure([alone[0], alone[1], too_large, touching_it, on_the_counter])?.spots == 2
}

test "two drops that run together are one spot" {
  expect measure([drop(0.0, -100.0, 3.0), drop(4.0, -100.0, 3.0)])?.spots == 1
}

test "the longest sweep is measured along its bends" {
  bent = line(3.0, [(-60.0, -70.0), (-20.0, -100.0), (60.0, -100.0)])
  straight = line(3.0, [(-62.0, 90.0), (62.0, 90.0)])
  expect measure([straight, bent])?.sweep == 130
}

test "a sweep ends at the rim" {
  // At this height the plate runs from -112 to 112.
  expect measure([line(3.0, [(-0.25, -84.0), (199.75, -84.0)])])?.sweep == 112
}

test "a sweep is cut where it passes under the food" {
  // This meets a raviolo from -35 to 19, which leaves 81 mm on the right.
  expect measure([line(3.0, [(-80.0, 40.0), (100.0, 40.0)])])?.sweep == 81
}

type Coordinate = Int where -160 <= it <= 160
type SmallRadius = Int where 2 <= it <= 40

test "the bare share agrees with trying points one by one" (
  drops: [(Coordinate, Coordinate, SmallRadius); 5],
) {
  strokes = drops.map(((x, y, radius)) => drop(F64(x), F64(y), F64(radius)))
  readings = measure(strokes) else return
  morsels = Plating { dish: :ravioli }.dish.morsels()
  var on_plate = 0.0, bare = 0.0
  for x in -140..=140 by 2 {
    for y in -140..=140 by 2 {
      if x * x + y * y > 140 * 140 { continue }
      on_plate += 1.0
      is_sauced = drops.any(((cx, cy, r)) => (x - cx) * (x - cx) + (y - cy) * (y - cy) <= r * r)
      if is_china(point(F64(x), F64(y)), morsels) and not is_sauced { bare += 1.0 }
    }
  }

  expect F64(readings.space).is_near(100.0 * bare / on_plate, 0.8)
}
