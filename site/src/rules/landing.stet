// How the beads that have come down spread into dabs. unbroken.stet decides which of those make one
// stroke.
import math { pi }
import random { Rng }
import ./dish { Morsel }
import ./flick { Flick }
import ./plating { Dab, Radius, Splash, Stroke }
import ./sauce { Sauce }
import ./strand { Bead, Strand }
import ./unbroken { strokes_along }

// Anything thinner could slip between the critic's millimeters, and be seen but not measured.
const least_radius = 1.2

// Where a spoonful ends up, for a caller that doesn't want to watch it fly.
pub fn fling(sauce: Sauce, flick: Flick, morsels: [Morsel], edit rng: Rng) -> Splash {
  var strand = Strand(sauce, flick, edit rng)
  while not strand.has_landed() { strand.step(morsels) }
  splash_of(strand)
}

// The part of a strand that has landed so far.
pub fn splash_of(strand: Strand) -> Splash {
  Splash {
    sauce: strand.sauce,
    strokes: strokes_of(strand.beads.filter(bead => strand.is_down(bead))),
  }
}

pub fn strokes_of(beads: [Bead]) -> List<Stroke> {
  strokes_along(beads, beads.map(bead => Dab { at: bead.at, radius: pooled_radius(bead, beads) }))
}

// A bead spreads until its disc has room for the sauce of every bead in it. So a strand that's
// drawn out is thin, and one that lands in a heap makes a pool. A few rounds are enough to settle.
fn pooled_radius(bead: Bead, beads: [Bead]) -> Radius {
  var radius = 2.5 * (bead.area / pi).sqrt()
  for _ in 0..5 {
    var area = 0.0
    for other in beads {
      area += other.area * (1.5 - other.at.distance_to(bead.at) / radius).clamp(0.0, 1.0)
    }

    radius = (area / pi).sqrt()
  }

  max(radius, least_radius)
}
