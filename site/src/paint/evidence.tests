import ../rules/helpers { beetroot_ribbon }
import ../rules/sweep { sweeps }

type Degrees = Int where 0 <= it < 360
type Bend = Int where 40 <= it <= 400
type Length = Int where 12 <= it <= 200
type Tenths = Int where -5 <= it <= 5

// Sauce that runs off the food piles up, so many of a line's points may be almost in one place.
type Pile = List<(Tenths, Tenths)> where it.size <= 20

fn piled_at(at: Point, pile: Pile) -> List<Point> {
  pile.map(((x, y)) => at + point(F64(x), F64(y)) / 10.0)
}

test "each end's bar lies across the line, however the sauce piled up there" (
  start: Degrees,
  bend: Bend,
  length: Length,
  piles: [Pile; 2],
) {
  // The line is an arc round the origin, so the way across it is toward the origin.
  arc = List.filled_by(
    length + 1,
    i => polar(F64(start) / 360.0 * tau + F64(i) / F64(bend), F64(bend)),
  )
  line = piled_at(arc[0], piles[0]) + arc + piled_at(arc[length], piles[1])
  bars = bars_on(Sweep { branches: [line] })
  expect bars.size == 2
  for i, end in [line[0], line[line.size - 1]] {
    expect bars[i][0].toward(bars[i][1], 0.5).distance_to(end) < 0.001
    tilt = (bars[i][1] - bars[i][0]).angle() - end.angle()
    expect tilt.sin().abs() < (15.0 / 360.0 * tau).sin()
  }
}

// Sauce that piles up may turn back on itself, which gives the sweep a tiny branch.
test "a ribbon that ends against the beef has a bar at each end, however it lands" (seed: u8) {
  ribbon = beetroot_ribbon(:beef, point(-120.0, -8.0), point(110.0, -8.0), seed)
  bars = bars_on(sweeps(ribbon)[0])
  expect bars.size == 2
  expect bars.map(bar => bar[0].toward(bar[1], 0.5).x < -80.0) == [true, false]
}

test "a sweep that forks has a bar at each tip, and none at the fork" {
  stem = List.filled_by(41, i => point(F64(i), 0.0))
  fork = List.filled_by(21, i => point(20.0, F64(i)))
  bars = bars_on(Sweep { branches: [stem, fork] })
  expect bars.size == 3
  for i, tip in [stem[0], stem[40], fork[20]] {
    expect bars[i][0].toward(bars[i][1], 0.5).distance_to(tip) < 0.001
  }
}
