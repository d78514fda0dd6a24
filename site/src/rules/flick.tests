import ./point { point }

// A swipe to the right, of 300 mm in 30 even steps.
fn swipe_lasting(ms: F64) -> Swipe {
  var swipe = Swipe(point(-150.0, 0.0), 0.0)
  for step in 1..=30 {
    swipe.extend(point(F64(step * 10 - 150), 0.0), ms * F64(step) / 30.0)
  }

  swipe
}

test "a tap aims everything at one place, with no snap" {
  flick = Swipe(point(20.0, 30.0), 5.0).flick()
  expect flick.aim(0.37).distance_to(point(20.0, 30.0)) < 0.001
  expect flick.snap == 0.0
}

test "the aim follows the swipe round a corner, however unevenly the hand moved" {
  var swipe = Swipe(point(0.0, 0.0), 0.0)
  for to in [point(1.0, 0.0), point(2.0, 0.0), point(60.0, 0.0), point(60.0, 30.0)] {
    swipe.extend(to, 100.0)
  }

  flick = swipe.flick()
  expect flick.aim(0.0).distance_to(point(0.0, 0.0)) < 0.001
  expect flick.aim(1.0 / 3.0).distance_to(point(30.0, 0.0)) < 0.001
  expect flick.aim(2.0 / 3.0).distance_to(point(60.0, 0.0)) < 0.001
  expect flick.aim(1.0).distance_to(point(60.0, 30.0)) < 0.001
}

test "snap grows with speed, up to its limit" {
  expect swipe_lasting(3000.0).flick().snap == 0.0
  expect swipe_lasting(500.0).flick().snap.is_near(0.2, 0.001)
  expect swipe_lasting(100.0).flick().snap == 1.0
  expect swipe_lasting(0.0).flick().snap == 1.0
}

test "pausing before letting go takes the snap away" {
  var swipe = swipe_lasting(100.0)
  swipe.extend(point(150.0, 0.0), 400.0)
  expect swipe.flick().snap == 0.0
}

type Speed = Int where 0 <= it <= 2400
type Interval = Int where 16 <= it <= 40
type Moves = Int where 2 <= it <= 20
type Rest = Int where 120 <= it <= 5000

// A pointer that's still sends no events, so a rest is just a gap between two of them.
test "a flick's snap is set by its own speed, however long the hand rested before it" (
  speed: Speed,
  interval: Interval,
  moves: Moves,
  rest: Rest,
) {
  var swipe = Swipe(point(0.0, 0.0), 0.0)
  for move in 1..=moves {
    ms = F64(move * interval)
    swipe.extend(point(F64(speed) * ms / 1000.0, 0.0), F64(rest) + ms)
  }

  expect swipe.flick().snap.is_near((F64(speed - 300) / 1500.0).clamp(0.0, 1.0), 0.001)
}

test "a flick that a busy page hears as one late step keeps its speed" {
  var swipe = Swipe(point(0.0, 0.0), 0.0)
  swipe.extend(point(210.0, 0.0), 195.0)
  swipe.extend(point(210.0, 0.0), 200.0)
  expect swipe.flick().snap.is_near(0.5, 0.001)
}
