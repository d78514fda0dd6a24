// The line that a critic traces along a stretch of sauce. unbroken.stet finds the stretches.
import ./plating { Dab, Plating }
import ./point { Point, path_length }
import ./unbroken { stretches_on }

// Most sweeps are one path. A stretch that goes back through its own sauce and comes out elsewhere
// adds a branch, which begins on an earlier one.
pub data Sweep { branches: List<List<Point>> = [] }

pub fn Sweep.length(self) -> F64 { @branches.sum(path_length) }

pub fn sweeps(plating: Plating) -> List<Sweep> {
  stretches_on(plating).map(stretch => sweep_along(stretch))
}

// Follows the discs' centers, but not where they turn back into sauce that it has passed, since
// that makes the shape no longer.
fn sweep_along(discs: [Dab]) -> Sweep {
  first = discs.first() else return Sweep {}
  var passed: List<Dab> = [first], branch: List<Point> = [first.at], sweep = Sweep {}
  for i in 1..discs.size {
    (tip, next) = (passed[passed.size - 1].at, discs[i].at)
    if passed.any(disc => turns_back_into(disc, tip, next)) { continue }

    // After turning back, the line goes on from its nearest point.
    if tip != discs[i - 1].at {
      nearest = passed.min_by(disc => disc.at.distance_to(next)) else panic("it has the first disc")
      if nearest.at != tip { sweep.branches.push(replace(edit branch, [nearest.at])) }
    }

    branch.push(next)
    passed.push(discs[i])
  }

  sweep.branches.push(branch)
  sweep
}

fn turns_back_into(disc: Dab, from: Point, to: Point) -> Bool {
  gap = disc.at.distance_to(to)
  gap < disc.radius and gap < disc.at.distance_to(from)
}
