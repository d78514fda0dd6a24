// How the beads that have come down settle into strokes and drops.
import math { pi }
import random { Rng }
import ./dish { Morsel }
import ./flick { Flick }
import ./plating { Dab, Radius, Splash, Stroke }
import ./sauce { Sauce }
import ./strand { Bead, Strand }

// Beads that end up this far apart have parted, as when they slide off opposite sides of the food.
const longest_band = 18.0

// Anything thinner could slip between the critic's millimeters, and be seen but not measured.
const least_radius = 1.2

// Where a spoonful ends up, for a caller that doesn't want to watch it fly.
pub fn fling(sauce: Sauce, flick: Flick, morsels: [Morsel], edit rng: Rng) -> Splash {
  var strand = Strand(sauce, flick, edit rng)
  while not strand.has_landed() { strand.step(morsels) }
  splash_of(strand)
}

// The part of a strand that has landed so far.
pub fn splash_of(strand: Strand) -> Splash {
  Splash {
    sauce: strand.sauce,
    strokes: strokes_of(strand.beads.filter(bead => strand.is_down(bead))),
  }
}

pub fn strokes_of(beads: [Bead]) -> List<Stroke> {
  dabs = beads.map(bead => Dab { at: bead.at, radius: pooled_radius(bead, beads) })
  var strokes = List<Stroke>(), start = 0
  for i in 0..dabs.size {
    if i + 1 == dabs.size or not is_unbroken(dabs[i], dabs[i + 1], beads[i].is_joined) {
      strokes.push(Stroke { dabs: dabs[start..=i] })
      start = i + 1
    }
  }

  strokes
}

// Pieces that snapped in the air run together again if they land touching.
fn is_unbroken(dab: Dab, next: Dab, is_joined: Bool) -> Bool {
  gap = dab.at.distance_to(next.at)
  gap < dab.radius + next.radius or (is_joined and gap < longest_band)
}

// A bead spreads until its disc has room for the sauce of every bead in it. So a strand that's
// drawn out is thin, and one that lands in a heap makes a pool. A few rounds are enough to settle.
fn pooled_radius(bead: Bead, beads: [Bead]) -> Radius {
  var radius = 2.5 * (bead.area / pi).sqrt()
  for _ in 0..5 {
    var area = 0.0
    for other in beads {
      area += other.area * (1.5 - other.at.distance_to(bead.at) / radius).clamp(0.0, 1.0)
    }

    radius = (area / pi).sqrt()
  }

  max(radius, least_radius)
}
