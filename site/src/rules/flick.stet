// Turning a swipe of the hand into a flick of the spoon.
import ./point { Point, path_length }

// Only the end of a swipe sets its snap, so a player can aim slowly and still finish fast.
const follow_through_ms = 120.0

// A swipe's speed, in millimeters a second, for no snap at all and for the most.
const gentle_speed = 300.0
const violent_speed = 1800.0

pub type Snap = F64 where 0.0 <= it <= 1.0

// The sauce is aimed along a curve through the four `guides`. The more snap it's given, the
// further it overshoots and the sooner it breaks.
pub data Flick { guides: [Point; 4], snap: Snap }

// The point that's a fraction of the way along the curve. That's the one cubic that meets the
// guides at 0, 1/3, 2/3 and 1.
pub fn Flick.aim(self, fraction: F64) -> Point {
  t = fraction * 3.0
  @guides[0] * ((1.0 - t) * (2.0 - t) * (3.0 - t) / 6.0)
    + @guides[1] * (t * (2.0 - t) * (3.0 - t) / 2.0)
    + @guides[2] * (t * (t - 1.0) * (3.0 - t) / 2.0)
    + @guides[3] * (t * (t - 1.0) * (t - 2.0) / 6.0)
}

// Where a hand has been, and when, in milliseconds.
pub type Swipe { pub readonly path: List<Point>, times: List<F64> }
  claim @path.size == @times.size and @path.size >= 1

pub fn Swipe.new(at: Point, time: F64) -> Swipe { Swipe { path: [at], times: [time] } }

pub fn Swipe.extend(edit self, to: Point, time: F64) {
  @path.push(to)
  @times.push(time)
}

// A spoon can't follow every wobble of the hand, so the flick keeps only the swipe's broad shape.
pub fn Swipe.flick(self) -> Flick {
  Flick {
    guides: [
      along(@path, 0.0),
      along(@path, 1.0 / 3.0),
      along(@path, 2.0 / 3.0),
      along(@path, 1.0),
    ],
    snap: ((@final_speed() - gentle_speed) / (violent_speed - gentle_speed)).clamp(0.0, 1.0),
  }
}

fn Swipe.final_speed(self) -> F64 {
  last = @times.size - 1
  var first = last
  while first > 0 and @times[last] - @times[first] < follow_through_ms { first -= 1 }

  // A hand at rest sends no events, so the first of these steps may be mostly waiting. It may also
  // be the whole flick, if the page was busy. So it's left out only where it would slow the rest.
  max(@speed_since(first), @speed_since(min(first + 1, last)))
}

fn Swipe.speed_since(self, first: Int) -> F64 {
  // Several events can share a time stamp, so the movement is taken to last at least a frame.
  path_length(@path[first..]) * 1000.0 / max(@times[@times.size - 1] - @times[first], 16.0)
}

fn along(path: [Point], fraction: F64) -> Point {
  var left = path_length(path) * fraction
  for i in 1..path.size {
    step = path[i - 1].distance_to(path[i])
    if left < step { return path[i - 1].toward(path[i], left / step) }
    left -= step
  }

  path[path.size - 1]
}
