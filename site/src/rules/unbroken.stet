// Where a spoonful is unbroken, and where it breaks. That's decided in three steps:
//
// 1. The strand that was in the air lands as strokes. Those are the shapes that are painted and
//    saved, so the later steps are taken only in measuring, and change none of them.
// 2. Strokes that came apart at the food, but whose sauce still meets, are joined into a trail. Any
//    other stroke is a trail by itself.
// 3. A trail is cut into stretches, wherever it goes out of view.
//
// sweep.stet then traces a line along each stretch.
import ./dish { Morsel, is_china, plate_radius }
import ./plating { Dab, Plating, Stroke }
import ./strand { Bead }

// Beads that end up this far apart have parted, as when they slide off opposite sides of the food.
const longest_band = 18.0

// Step 1, for beads that have each spread into the dab at the same position in `dabs`.
pub fn strokes_along(beads: [Bead], dabs: [Dab]) -> List<Stroke> {
  var strokes = List<Stroke>(), start = 0
  for i in 0..dabs.size {
    if i + 1 == dabs.size or not land_together(dabs[i], dabs[i + 1], beads[i].is_joined) {
      strokes.push(Stroke { dabs: dabs[start..=i] })
      start = i + 1
    }
  }

  strokes
}

// Pieces that snapped in the air run together again if they land touching.
fn land_together(dab: Dab, next: Dab, is_joined: Bool) -> Bool {
  gap = dab.at.distance_to(next.at)
  gap < dab.radius + next.radius or (is_joined and gap < longest_band)
}

// Steps 2 and 3, for every spoonful on a plate. A stretch is a row of discs, and may be empty.
pub fn stretches_on(plating: Plating) -> List<List<Dab>> {
  morsels = plating.dish.morsels()
  plating.splashes
    .flat_map(splash => trails_of(splash.strokes, morsels))
    .flat_map(trail => stretches_of(trail, morsels))
}

// Step 2. A trail has the form of one long stroke.
fn trails_of(strokes: [Stroke], morsels: [Morsel]) -> List<Stroke> {
  var trails = List<Stroke>()
  for i, stroke in strokes {
    if i > 0 and meet_at_food(strokes[i - 1], stroke, morsels) {
      trails[trails.size - 1].dabs.extend(stroke.dabs)
    } else {
      trails.push(stroke)
    }
  }

  trails
}

// Running off the food pulls sauce apart, and step 1 looks only at the dabs on each side of the
// gap. Here the rest of the two strokes may fill it. It isn't enough that they graze each other.
fn meet_at_food(before: Stroke, after: Stroke, morsels: [Morsel]) -> Bool {
  ends = Stroke {
    dabs: [before.dabs.last() else return false, after.dabs.first() else return false],
  }

  (gap, sauce) = (ends.discs(), before.dabs + after.dabs)

  // The discs are up to a millimeter apart, so each has to be half of that inside the sauce.
  gap.any(disc => morsels.any(morsel => touches(morsel, disc)))
    and gap.all(disc => sauce.any(dab => dab.at.distance_to(disc.at) + 0.5 <= dab.radius))
}

fn touches(morsel: Morsel, disc: Dab) -> Bool {
  morsel.at.distance_to(disc.at) < morsel.radius + disc.radius
}

// Step 3.
fn stretches_of(trail: Stroke, morsels: [Morsel]) -> List<List<Dab>> {
  var stretches: List<List<Dab>> = [[]]
  for disc in trail.discs() {
    last = stretches.size - 1
    if is_in_view(disc, morsels) {
      stretches[last].push(disc)
    } else if not stretches[last].is_empty() {
      stretches.push([])
    }
  }

  stretches.map(stretch => trimmed(stretch, morsels))
}

// Sauce is out of view where its middle leaves the plate, or where food hides its whole width. No
// two pieces of food touch, so what's hidden is hidden by one of them.
fn is_in_view(disc: Dab, morsels: [Morsel]) -> Bool {
  disc.at.length() <= plate_radius
    and not morsels.any(morsel => morsel.at.distance_to(disc.at) + disc.radius <= morsel.radius)
}

// A stretch that ends under the food goes only as far as the food's edge.
fn trimmed(discs: [Dab], morsels: [Morsel]) -> List<Dab> {
  first = discs.find_where(disc => is_china(disc.at, morsels)) else return []
  last = discs.find_last_where(disc => is_china(disc.at, morsels)) else return []
  discs[first..=last]
}
