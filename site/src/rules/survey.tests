import random
import ./dish { is_china }
import ./helpers { drop, measure, stroke_through }
import ./plating { Dab, Splash, Stroke }
import ./point { point }
import ./sauce { Sauce }

test "there's nothing to review if the sauce is absent, off the plate or under the food" {
  expect measure([]) is none
  expect measure([drop(150.0, 150.0, 20.0), drop(-900.0, 0.0, 20.0)]) is none
  expect measure([drop(34.0, -12.0, 20.0)]) is none
}

test "one pool is measured where it lies" {
  // It covers 2,827 mm², which leaves 84.2% bare.
  expect measure([drop(60.0, 80.0, 30.0)])
    == Readings { balance: 100, space: 84, spots: 0, sweep: 0 }
}

test "a larger pool pulls the balance harder" {
  // The areas are as 4 to 1, so the center is at (4 × 100 − 100) / 5.
  expect measure([drop(100.0, 0.0, 20.0), drop(-100.0, 0.0, 10.0)])?.balance == 60
}

test "sauce on top of sauce covers nothing more" {
  pool = drop(60.0, 80.0, 30.0)
  expect measure([pool, pool, pool]) == measure([pool])
}

test "a spot is small, alone and on the plate" {
  alone = [drop(0.0, -100.0, 2.0), drop(30.0, -100.0, 6.5)]
  too_large = drop(-60.0, -90.0, 7.5)
  touching_it = drop(-52.0, -90.0, 3.0)
  on_the_counter = drop(130.0, 130.0, 3.0)
  expect measure([alone[0], alone[1], too_large, touching_it, on_the_counter])?.spots == 2
}

test "two drops that run together are one spot" {
  expect measure([drop(0.0, -100.0, 3.0), drop(4.0, -100.0, 3.0)])?.spots == 1
}

type Coordinate = Int where -160 <= it <= 160
type SmallRadius = Int where 2 <= it <= 40

test "the bare share agrees with trying points one by one" (
  drops: [(Coordinate, Coordinate, SmallRadius); 5],
) {
  strokes = drops.map(((x, y, radius)) => drop(F64(x), F64(y), F64(radius)))
  readings = measure(strokes) else return
  morsels = Plating { dish: :ravioli }.dish.morsels()
  var on_plate = 0.0, bare = 0.0
  for x in -140..=140 by 2 {
    for y in -140..=140 by 2 {
      if x * x + y * y > 140 * 140 { continue }
      on_plate += 1.0
      is_sauced = drops.any(((cx, cy, r)) => (x - cx) * (x - cx) + (y - cy) * (y - cy) <= r * r)
      if is_china(point(F64(x), F64(y)), morsels) and not is_sauced { bare += 1.0 }
    }
  }

  expect F64(readings.space).is_near(100.0 * bare / on_plate, 0.8)
}

// A dot in the middle of a square millimeter covers that one and no other. These begin at
// (60, 40), which is clear of the food.
fn dots(squares: [(Int, Int)]) -> List<Stroke> {
  squares.map(((x, y)) => drop(60.5 + F64(x), 40.5 + F64(y), 0.4))
}

fn patch_of(area: Size) -> List<Stroke> { dots(List.filled_by(area, i => (i % 12, i / 12))) }

fn spots_beside_a_pool(area: Size) -> Size? {
  measure([drop(0.0, -100.0, 20.0)] + patch_of(area))?.spots
}

test spots_beside_a_pool {
  1   => 0
  2   => 0
  3   => 1
  150 => 1
  151 => 0
}

test "specks of under 3 mm² aren't enough to review, however many there are" {
  expect measure(dots([(0, 0), (1, 0), (5, 0), (5, 1), (9, 9)])) is none
  expect measure(patch_of(3))?.spots == 1
}

test "sauce that's hidden or spilled doesn't pull the balance" {
  // Half of a disc has its center 4r / 3π from the cut, which is 8.5 mm here. The rim's curve
  // trims a little more.
  expect measure([drop(140.0, 0.0, 20.0)])?.balance == 131
  pool = drop(60.0, 80.0, 30.0)
  expect measure([pool, drop(34.0, -12.0, 26.0), drop(-170.0, 0.0, 29.0)]) == measure([pool])
}

test "a plate that's drowned to the rim has no bare space and no spots" {
  readings = measure(
    [(-70.0, -70.0), (70.0, -70.0), (-70.0, 70.0), (70.0, 70.0)].map(((x, y)) => drop(x, y, 100.0))
  )
  expect readings?.space == 0 and readings?.spots == 0
}

test "every spoonful on the plate is measured, whatever its sauce" {
  long = stroke_through(3.0, [(-50.0, -90.0), (50.0, -90.0)])
  strokes: List<Stroke> = [
    drop(0.0, 100.0, 4.0),
    long,
    drop(100.0, 0.0, 20.0),
    drop(-90.0, 40.0, 3.0),
  ]
  splashes = List.filled_by(4, i => Splash { sauce: Sauce.all[i], strokes: [strokes[i]] })
  readings = survey(Plating { dish: :ravioli, splashes }).map(found => found.readings())
  expect readings == measure(strokes)
  expect readings?.spots == 2 and readings?.sweep == 100
}

// Each square takes the lowest label of those that share an edge with it, until none changes.
fn patches_in(squares: [(Int, Int)]) -> List<List<(Int, Int)>> {
  var labels = List.filled_by(squares.size, i => i)
  for _ in squares {
    for i, (x, y) in squares {
      for j, (other_x, other_y) in squares {
        if (x - other_x).abs() + (y - other_y).abs() == 1 { labels[i] = min(labels[i], labels[j]) }
      }
    }
  }

  var patches = Map<Int, List<(Int, Int)>>()
  for i, square in squares { patches.get_or_insert(labels[i], []).push(square) }
  patches.values()
}

test "the spots and the balance agree with sorting the squares by hand" (seed: u16) {
  var rng = random.new(seed)
  squares = List.filled_by(49, i => (i % 7, i / 7)).filter(_ => rng.chance(0.45))
  spots = patches_in(squares).filter(patch => patch.size >= 3)
  plating = Plating { dish: :ravioli, splashes: [Splash { sauce: :chili, strokes: dots(squares) }] }
  outcome = survey(plating)
  expect (outcome is none) == spots.is_empty()
  found = outcome else return

  expect found.spots.map(spot => spot.area).sorted() == spots.map(patch => patch.size).sorted()
  counted = spots.flat_map(patch => copy patch)
  total = point(F64(counted.sum(it => it.0)), F64(counted.sum(it => it.1)))
  expect found.center_of_weight.distance_to(point(60.5, 40.5) + total / F64(counted.size)) < 0.001
}

test "a stroke that tapers is measured at its true width" {
  // It's two half discs and a band 60 mm long, or about 157 + 6 + 720 mm². With the wide end's
  // radius all along, it would be over 1,400.
  dabs = [
    Dab { at: point(-30.0, -90.0), radius: 10.0 },
    Dab { at: point(30.0, -90.0), radius: 2.0 },
  ]
  splash = Splash { sauce: :chili, strokes: [Stroke { dabs }] }
  expect 875 <= Grid(Plating { dish: :ravioli, splashes: [splash] }).count(:sauce) <= 905
}
