// The line that a critic traces along an unbroken strand.
import ./dish { Morsel, is_china, plate_radius }
import ./plating { Dab, Plating, Stroke }
import ./point { Point, path_length }

// Most sweeps are one path. A strand that goes back through its own sauce and comes out elsewhere
// adds a branch, which begins on an earlier one.
pub data Sweep { branches: List<List<Point>> = [] }

pub fn Sweep.length(self) -> F64 { @branches.sum(path_length) }

// A sweep for every strand, cut wherever its middle leaves the plate, or food hides its whole
// width.
pub fn sweeps(plating: Plating) -> List<Sweep> {
  morsels = plating.dish.morsels()
  var found = List<Sweep>()
  for strand in plating.splashes.flat_map(splash => rejoined(splash.strokes, morsels)) {
    var in_view = List<Dab>()
    for disc in strand.discs() {
      if disc.at.length() <= plate_radius and not morsels.any(morsel => hides(morsel, disc)) {
        in_view.push(disc)
      } else if not in_view.is_empty() {
        found.push(sweep_along(trimmed(replace(edit in_view, []), morsels)))
      }
    }

    found.push(sweep_along(trimmed(in_view, morsels)))
  }

  found
}

// No two pieces of food touch, so what's hidden is hidden by one of them.
fn hides(morsel: Morsel, disc: Dab) -> Bool {
  morsel.at.distance_to(disc.at) + disc.radius <= morsel.radius
}

fn touches(morsel: Morsel, disc: Dab) -> Bool {
  morsel.at.distance_to(disc.at) < morsel.radius + disc.radius
}

// A strand that ends under the food is measured only as far as the food's edge.
fn trimmed(discs: [Dab], morsels: [Morsel]) -> List<Dab> {
  first = discs.find_where(disc => is_china(disc.at, morsels)) else return []
  last = discs.find_last_where(disc => is_china(disc.at, morsels)) else return []
  discs[first..=last]
}

// Running off the food pulls a strand apart. It's still unbroken if its own sauce fills the gap.
fn rejoined(pieces: [Stroke], morsels: [Morsel]) -> List<Stroke> {
  var strands = List<Stroke>()
  for i, piece in pieces {
    if i > 0 and meet_at_food(pieces[i - 1], piece, morsels) {
      strands[strands.size - 1].dabs.extend(piece.dabs)
    } else {
      strands.push(piece)
    }
  }

  strands
}

fn meet_at_food(before: Stroke, after: Stroke, morsels: [Morsel]) -> Bool {
  ends = Stroke {
    dabs: [before.dabs.last() else return false, after.dabs.first() else return false],
  }

  (gap, sauce) = (ends.discs(), before.dabs + after.dabs)

  // The discs are up to a millimeter apart, so each has to be half of that inside the sauce.
  gap.any(disc => morsels.any(morsel => touches(morsel, disc)))
    and gap.all(disc => sauce.any(dab => dab.at.distance_to(disc.at) + 0.5 <= dab.radius))
}

// Follows the discs' centers, but not where they turn back into sauce that it has passed, since
// that makes the shape no longer.
fn sweep_along(discs: [Dab]) -> Sweep {
  first = discs.first() else return Sweep {}
  var passed: List<Dab> = [first], branch: List<Point> = [first.at], sweep = Sweep {}
  for i in 1..discs.size {
    (tip, next) = (passed[passed.size - 1].at, discs[i].at)
    if passed.any(disc => turns_back_into(disc, tip, next)) { continue }

    // After turning back, the line goes on from its nearest point.
    if tip != discs[i - 1].at {
      nearest = passed.min_by(disc => disc.at.distance_to(next)) else panic("it has the first disc")
      if nearest.at != tip { sweep.branches.push(replace(edit branch, [nearest.at])) }
    }

    branch.push(next)
    passed.push(discs[i])
  }

  sweep.branches.push(branch)
  sweep
}

fn turns_back_into(disc: Dab, from: Point, to: Point) -> Bool {
  gap = disc.at.distance_to(to)
  gap < disc.radius and gap < disc.at.distance_to(from)
}
