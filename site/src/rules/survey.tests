import math { tau }
import random
import ./dish { Dish, is_china }
import ./flick { Flick }
import ./landing { fling }
import ./plating { Dab, Splash, Stroke }
import ./point { point, polar }
import ./sauce { Sauce }

fn line(radius: F64, places: [(F64, F64)]) -> Stroke {
  Stroke { dabs: places.map(((x, y)) => Dab { at: point(x, y), radius }) }
}

fn drop(x: F64, y: F64, radius: F64) -> Stroke { line(radius, [(x, y)]) }

// The plate's area is 61,575 mm², and the three ravioli cover 6,871 of that. They're centered on
// (-32, -24), (34, -12) and (-8, 40), and each has a radius of 27.
fn measure(strokes: List<Stroke>) -> Readings? {
  plating = Plating { dish: :ravioli, splashes: [Splash { sauce: :chili, strokes }] }
  survey(plating).map(found => found.readings())
}

test "there's nothing to review if the sauce is absent, off the plate or under the food" {
  expect measure([]) is none
  expect measure([drop(150.0, 150.0, 20.0), drop(-900.0, 0.0, 20.0)]) is none
  expect measure([drop(34.0, -12.0, 20.0)]) is none
}

test "one pool is measured where it lies" {
  // It covers 2,827 mm², which leaves 84.2% bare.
  expect measure([drop(60.0, 80.0, 30.0)])
    == Readings { balance: 100, space: 84, spots: 0, sweep: 0 }
}

test "a larger pool pulls the balance harder" {
  // The areas are as 4 to 1, so the center is at (4 × 100 − 100) / 5.
  expect measure([drop(100.0, 0.0, 20.0), drop(-100.0, 0.0, 10.0)])?.balance == 60
}

test "sauce on top of sauce covers nothing more" {
  pool = drop(60.0, 80.0, 30.0)
  expect measure([pool, pool, pool]) == measure([pool])
}

test "a spot is small, alone and on the plate" {
  alone = [drop(0.0, -100.0, 2.0), drop(30.0, -100.0, 6.5)]
  too_large = drop(-60.0, -90.0, 7.5)
  touching_it = drop(-52.0, -90.0, 3.0)
  on_the_counter = drop(130.0, 130.0, 3.0)
  expect measure([alone[0], alone[1], too_large, touching_it, on_the_counter])?.spots == 2
}

test "two drops that run together are one spot" {
  expect measure([drop(0.0, -100.0, 3.0), drop(4.0, -100.0, 3.0)])?.spots == 1
}

test "the longest sweep is measured along its bends" {
  bent = line(3.0, [(-60.0, -70.0), (-20.0, -100.0), (60.0, -100.0)])
  straight = line(3.0, [(-62.0, 90.0), (62.0, 90.0)])
  expect measure([straight, bent])?.sweep == 130
}

test "a sweep ends at the rim" {
  // At this height the plate runs from -112 to 112.
  expect measure([line(3.0, [(-0.25, -84.0), (199.75, -84.0)])])?.sweep == 112
}

test "a sweep is cut where it passes under the food" {
  // This meets a raviolo from -35 to 19, which leaves 81 mm on the right.
  expect measure([line(3.0, [(-80.0, 40.0), (100.0, 40.0)])])?.sweep == 81
}

test "a sweep that turns back counts again once it's clear of its own sauce" {
  hairpin = [(-50.0, -80.0), (50.0, -80.0), (50.0, -90.0), (-50.0, -90.0)]
  expect measure([line(3.0, hairpin)])?.sweep == 210

  // In a ribbon 24 mm wide, the way back is hidden. It's the way out and the turn that count.
  expect measure([line(12.0, hairpin)])?.sweep == 110

  // This is 190 mm in all, and 3 are lost as it runs into the ribbon that it crosses.
  crossing = [(-50.0, -80.0), (20.0, -80.0), (20.0, -110.0), (-20.0, -110.0), (-20.0, -60.0)]
  expect measure([line(2.5, crossing)])?.sweep == 187
}

type Stop = Int where -80 <= it <= 80
type Stops = List<Stop> where 1 <= it.size <= 12
type RibbonRadius = Int where 2 <= it <= 12

test "a straight ribbon is as long as it looks, however often the sauce went to and fro" (
  stops: Stops,
  radius: RibbonRadius,
) {
  ribbon = line(F64(radius), stops.map(x => (F64(x), -90.0)))
  sweep = measure([ribbon])?.sweep else panic("the ribbon is on the plate")
  span = (stops.max() else 0) - (stops.min() else 0)

  // At each end, a last stretch may be hidden in the sauce that was already there.
  expect span - 2 * radius <= sweep <= span
}

type Degrees = Int where 0 <= it < 360
type Tenths = Int where -20 <= it <= 20

test "a dollop has no sweep to speak of, on either side of the food's edge" (
  dish: Dish,
  sauce: Sauce,
  piece: u8,
  angle: Degrees,
  past_edge: Tenths,
) {
  morsels = dish.morsels()
  morsel = morsels[Int(piece) % morsels.size]
  at = morsel.at + polar(F64(angle) / 360.0 * tau, morsel.radius + F64(past_edge) / 10.0)
  var rng = random.new(angle)
  dollop = fling(sauce, Flick { guides: [at; 4], snap: 0.0 }, morsels, edit rng)
  found = survey(Plating { dish, splashes: [dollop] }) else panic("the dollop is on the plate")

  // It's 29 to 55 mm across, and running off the food smears it only a little.
  expect found.readings().sweep <= 10
}

type Coordinate = Int where -160 <= it <= 160
type SmallRadius = Int where 2 <= it <= 40

test "the bare share agrees with trying points one by one" (
  drops: [(Coordinate, Coordinate, SmallRadius); 5],
) {
  strokes = drops.map(((x, y, radius)) => drop(F64(x), F64(y), F64(radius)))
  readings = measure(strokes) else return
  morsels = Plating { dish: :ravioli }.dish.morsels()
  var on_plate = 0.0, bare = 0.0
  for x in -140..=140 by 2 {
    for y in -140..=140 by 2 {
      if x * x + y * y > 140 * 140 { continue }
      on_plate += 1.0
      is_sauced = drops.any(((cx, cy, r)) => (x - cx) * (x - cx) + (y - cy) * (y - cy) <= r * r)
      if is_china(point(F64(x), F64(y)), morsels) and not is_sauced { bare += 1.0 }
    }
  }

  expect F64(readings.space).is_near(100.0 * bare / on_plate, 0.8)
}

// A dot in the middle of a square millimeter covers that one and no other. These begin at
// (60, 40), which is clear of the food.
fn dots(squares: [(Int, Int)]) -> List<Stroke> {
  squares.map(((x, y)) => drop(60.5 + F64(x), 40.5 + F64(y), 0.4))
}

fn patch_of(area: Size) -> List<Stroke> { dots(List.filled_by(area, i => (i % 12, i / 12))) }

fn spots_beside_a_pool(area: Size) -> Size? {
  measure([drop(0.0, -100.0, 20.0)] + patch_of(area))?.spots
}

test spots_beside_a_pool {
  1   => 0
  2   => 0
  3   => 1
  150 => 1
  151 => 0
}

test "specks of under 3 mm² aren't enough to review, however many there are" {
  expect measure(dots([(0, 0), (1, 0), (5, 0), (5, 1), (9, 9)])) is none
  expect measure(patch_of(3))?.spots == 1
}

test "sauce that's hidden or spilled doesn't pull the balance" {
  // Half of a disc has its center 4r / 3π from the cut, which is 8.5 mm here. The rim's curve
  // trims a little more.
  expect measure([drop(140.0, 0.0, 20.0)])?.balance == 131
  pool = drop(60.0, 80.0, 30.0)
  expect measure([pool, drop(34.0, -12.0, 26.0), drop(-170.0, 0.0, 29.0)]) == measure([pool])
}

test "a plate that's drowned to the rim has no bare space and no spots" {
  readings = measure(
    [(-70.0, -70.0), (70.0, -70.0), (-70.0, 70.0), (70.0, 70.0)].map(((x, y)) => drop(x, y, 100.0))
  )
  expect readings?.space == 0 and readings?.spots == 0
}

test "strands that meet end to end aren't one sweep" {
  left = line(3.0, [(-60.0, -90.0), (0.0, -90.0)])
  expect measure([left, line(3.0, [(0.0, -90.0), (50.0, -90.0)])])?.sweep == 60
}

test "every spoonful on the plate is measured, whatever its sauce" {
  long = line(3.0, [(-50.0, -90.0), (50.0, -90.0)])
  strokes: List<Stroke> = [
    drop(0.0, 100.0, 4.0),
    long,
    drop(100.0, 0.0, 20.0),
    drop(-90.0, 40.0, 3.0),
  ]
  splashes = List.filled_by(4, i => Splash { sauce: Sauce.all[i], strokes: [strokes[i]] })
  readings = survey(Plating { dish: :ravioli, splashes }).map(found => found.readings())
  expect readings == measure(strokes)
  expect readings?.spots == 2 and readings?.sweep == 100
}

// Each square takes the lowest label of those that share an edge with it, until none changes.
fn patches_in(squares: [(Int, Int)]) -> List<List<(Int, Int)>> {
  var labels = List.filled_by(squares.size, i => i)
  for _ in squares {
    for i, (x, y) in squares {
      for j, (other_x, other_y) in squares {
        if (x - other_x).abs() + (y - other_y).abs() == 1 { labels[i] = min(labels[i], labels[j]) }
      }
    }
  }

  var patches = Map<Int, List<(Int, Int)>>()
  for i, square in squares { patches.get_or_insert(labels[i], []).push(square) }
  patches.values()
}

test "the spots and the balance agree with sorting the squares by hand" (seed: u16) {
  var rng = random.new(seed)
  squares = List.filled_by(49, i => (i % 7, i / 7)).filter(_ => rng.chance(0.45))
  spots = patches_in(squares).filter(patch => patch.size >= 3)
  plating = Plating { dish: :ravioli, splashes: [Splash { sauce: :chili, strokes: dots(squares) }] }
  outcome = survey(plating)
  expect (outcome is none) == spots.is_empty()
  found = outcome else return

  expect found.spots.map(spot => spot.area).sorted() == spots.map(patch => patch.size).sorted()
  counted = spots.flat_map(patch => copy patch)
  total = point(F64(counted.sum(it => it.0)), F64(counted.sum(it => it.1)))
  expect found.center_of_weight.distance_to(point(60.5, 40.5) + total / F64(counted.size)) < 0.001
}

test "a stroke that tapers is measured at its true width" {
  // It's two half discs and a band 60 mm long, or about 157 + 6 + 720 mm². With the wide end's
  // radius all along, it would be over 1,400.
  dabs = [
    Dab { at: point(-30.0, -90.0), radius: 10.0 },
    Dab { at: point(30.0, -90.0), radius: 2.0 },
  ]
  splash = Splash { sauce: :chili, strokes: [Stroke { dabs }] }
  expect 875 <= Grid(Plating { dish: :ravioli, splashes: [splash] }).count(:sauce) <= 905
}
