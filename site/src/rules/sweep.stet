// The line that a critic traces along an unbroken strand.
import ./dish { is_china }
import ./plating { Dab, Plating }
import ./point { Point, path_length }

// Most sweeps are one path. A strand that goes back through its own sauce and comes out elsewhere
// adds a branch, which begins on an earlier one.
pub data Sweep { branches: List<List<Point>> = [] }

pub fn Sweep.length(self) -> F64 { @branches.sum(path_length) }

// A sweep for every stroke, cut wherever it leaves the plate or goes under the food.
pub fn sweeps(plating: Plating) -> List<Sweep> {
  morsels = plating.dish.morsels()
  var found = List<Sweep>()
  for stroke in plating.splashes.flat_map(splash => splash.strokes) {
    var in_view = List<Dab>()
    for disc in stroke.discs() {
      if is_china(disc.at, morsels) {
        in_view.push(disc)
      } else if not in_view.is_empty() {
        found.push(sweep_along(replace(edit in_view, [])))
      }
    }

    found.push(sweep_along(in_view))
  }

  found
}

// Follows the discs' centers, but not where they turn back into sauce that it has passed, since
// that makes the shape no longer.
fn sweep_along(discs: [Dab]) -> Sweep {
  first = discs.first() else return Sweep {}
  var passed: List<Dab> = [first], branch: List<Point> = [first.at], sweep = Sweep {}
  for i in 1..discs.size {
    (tip, next) = (passed[passed.size - 1].at, discs[i].at)
    if passed.any(disc => turns_back_into(disc, tip, next)) { continue }

    // After turning back, the line goes on from its nearest point.
    if tip != discs[i - 1].at {
      nearest = passed.min_by(disc => disc.at.distance_to(next)) else panic("it has the first disc")
      if nearest.at != tip { sweep.branches.push(replace(edit branch, [nearest.at])) }
    }

    branch.push(next)
    passed.push(discs[i])
  }

  sweep.branches.push(branch)
  sweep
}

fn turns_back_into(disc: Dab, from: Point, to: Point) -> Bool {
  gap = disc.at.distance_to(to)
  gap < disc.radius and gap < disc.at.distance_to(from)
}
