import math { tau }
import random
import ./critic { order_at }
import ./dish { Dish }
import ./flick { Flick }
import ./grid { Grid }
import ./helpers { beetroot_ribbon, measure, stroke_through }
import ./landing { fling, strokes_of }
import ./plating { Splash }
import ./point { Point, point, polar }
import ./sauce { Sauce }
import ./survey { survey }
import ./sweep { sweeps }

// Each of these spreads to about 2 mm in radius.
fn pieces(places: [F64], is_joined: Bool) -> List<Int> {
  beads = places.map(x => {
    still = Point {}
    Bead {
      at: point(x, -90.0),
      velocity: still,
      airtime: 1.0,
      area: 12.0,
      is_joined,
      strength: 1.0,
      kick: still,
    }
  })

  strokes_of(beads).map(stroke => stroke.dabs.size)
}

test "a strand parts where it's pulled 18 mm apart, and loose drops join only if they touch" {
  expect pieces([0.0, 17.0, 36.0], true) == [2, 1]
  expect pieces([0.0, 3.0, 13.0], false) == [2, 1]
}

test "strokes that meet end to end, away from the food, aren't one sweep" {
  left = stroke_through(3.0, [(-60.0, -90.0), (0.0, -90.0)])
  expect measure([left, stroke_through(3.0, [(0.0, -90.0), (50.0, -90.0)])])?.sweep == 60
}

test "a sweep ends at the rim" {
  // At this height the plate runs from -112 to 112.
  expect measure([stroke_through(3.0, [(-0.25, -84.0), (199.75, -84.0)])])?.sweep == 112
}

test "a thin ribbon is cut where a raviolo hides its whole width" {
  // This meets a raviolo from -35 to 19, which leaves 81 mm on the right.
  expect measure([stroke_through(3.0, [(-80.0, 40.0), (100.0, 40.0)])])?.sweep == 81
}

fn longest(plating: Plating) -> F64 { sweeps(plating).map(sweep => sweep.length()).max() else 0.0 }

fn is_one_patch(plating: Plating) -> Bool { Grid(plating).islands().size == 1 }

// At y = -14, the strand sometimes snaps in the air, and its pieces run together beside a maki.
test "a ribbon that runs round the food is measured whole, unless its tip can be seen to be off" {
  (table, from, to, least, most) = each(
    (17, point(-70.0, 40.0), point(100.0, 40.0), 160.0, 176.0),
    (9, point(-90.0, -13.0), point(90.0, -13.0), 165.0, 185.0),
    (9, point(-90.0, -14.0), point(90.0, -14.0), 173.0, 177.0),
  )

  ribbons = List.filled_by(12, seed => beetroot_ribbon(order_at(table), from, to, seed))
  expect ribbons.any(is_one_patch)
  for ribbon in ribbons {
    if is_one_patch(ribbon) {
      expect least <= longest(ribbon) <= most
    } else {
      expect longest(ribbon) < 120.0
    }
  }
}

// Walks along a straight ribbon, looking across it for any sauce that isn't under the food. Each
// stretch is measured between the first and last places where its middle can be seen.
fn longest_by_eye(dish: Dish, from: Point, to: Point, radius: F64) -> F64 {
  (morsels, across) = (dish.morsels(), polar((to - from).angle() + tau / 4.0, radius / 10.0))
  var start: Point? = none, most = 0.0
  for step in 0..=400 {
    at = from.toward(to, F64(step) / 400.0)
    if is_china(at, morsels) {
      if start is some(first) { most = max(most, first.distance_to(at)) } else { start = at }
    } else if not List
        .filled_by(21, i => at + across * F64(i - 10))
        .any(it => is_china(it, morsels)) {
      start = none
    }
  }

  most
}

type Coordinate = Int where -85 <= it <= 85
type Place = (Coordinate, Coordinate)
type RibbonRadius = Int where 2 <= it <= 16

fn at_place(place: Place) -> Point { point(F64(place.0), F64(place.1)) }

test "food cuts a trail just where it hides the whole width" (
  dish: Dish,
  ends: [Place; 2],
  radius: RibbonRadius,
) {
  (from, to) = (at_place(ends[0]), at_place(ends[1]))
  ribbon = Stroke {
    dabs: [Dab { at: from, radius: F64(radius) }, Dab { at: to, radius: F64(radius) }],
  }

  measured = longest(Plating { dish, splashes: [Splash { sauce: :chili, strokes: [ribbon] }] })

  // The critic looks once a millimeter, so a sliver may go either way, and each end may fall short.
  expect longest_by_eye(dish, from, to, F64(radius) - 0.6) - 2.0 <= measured
  expect measured <= longest_by_eye(dish, from, to, F64(radius) + 0.6) + 1.2
}

test "a sweep never crosses bare plate, and never ends on the food" (
  dish: Dish,
  ends: [Place; 2],
  seed: u8,
) {
  ribbon = beetroot_ribbon(dish, at_place(ends[0]), at_place(ends[1]), seed)
  sauce = ribbon.splashes[0].strokes.flat_map(stroke => stroke.discs())
  for sweep in sweeps(ribbon) {
    line = sweep.branches.flat_map(branch => copy branch)
    expect line.all(at => sauce.any(disc => disc.at.distance_to(at) < disc.radius))
    for end in [line.first(), line.last()] { expect is_china(end else continue, dish.morsels()) }
  }
}

type Degrees = Int where 0 <= it < 360
type Tenths = Int where -20 <= it <= 20

test "a dollop has no sweep to speak of, on either side of the food's edge" (
  dish: Dish,
  sauce: Sauce,
  piece: u8,
  angle: Degrees,
  past_edge: Tenths,
) {
  morsels = dish.morsels()
  morsel = morsels[Int(piece) % morsels.size]
  at = morsel.at + polar(F64(angle) / 360.0 * tau, morsel.radius + F64(past_edge) / 10.0)
  var rng = random.new(angle)
  dollop = fling(sauce, Flick { guides: [at; 4], snap: 0.0 }, morsels, edit rng)
  found = survey(Plating { dish, splashes: [dollop] }) else panic("the dollop is on the plate")

  // It's 29 to 55 mm across, and running off the food smears it only a little.
  expect found.readings().sweep <= 10
}

test "but one on the very middle of the beef runs off all round it, and can smear into a sweep" {
  beef = Dish.beef.morsels()[0]
  smears = List.filled_by(10, seed => {
    var rng = random.new(seed)
    dollop = fling(:beetroot, Flick { guides: [beef.at; 4], snap: 0.0 }, [beef], edit rng)
    longest(Plating { dish: :beef, splashes: [dollop] })
  })

  expect smears.any(length => length > 10.0)
}
