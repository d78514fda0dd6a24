// A spoonful in the air. It's a chain of beads, which leave the spoon together and are bound for
// different places, so the chain stretches. Its necks snap when they're pulled too far, and each
// loose piece draws itself up into a drop.
import random { Rng }
import ./dish { Morsel }
import ./flick { Flick }
import ./point { Point, point, polar }
import ./sauce { Sauce }

pub const spoon_position = point(0.0, 196.0)

// The flight is worked out in fixed steps, so it lands the same way at any frame rate.
pub const step_seconds = 1.0 / 120.0

pub const bead_count = 72

const gravity = 1500.0

// The share of the gap to its neighbor that a bead closes in a step.
const cling = 0.2

// A bead is joined to the next one until they're more than `strength` apart. Then `kick` is added
// to the speed of the one that's set free.
pub data Bead {
  at: Point,
  velocity: Point,
  airtime: F64,
  area: F64,
  is_joined: Bool,
  strength: F64,
  kick: Point,
}

// How far a bead would go in a whole flight, at its present speed.
fn Bead.travel(self) -> Point { @velocity * @airtime }

pub type Strand {
  pub readonly sauce: Sauce,
  pub readonly beads: List<Bead>,
  pub readonly seconds: F64 = 0.0,
}

pub fn Strand.new(sauce: Sauce, flick: Flick, edit rng: Rng) -> Strand {
  var beads = List<Bead>(), next_neck = rng.between(4, 8)
  for i in 0..bead_count {
    is_neck = i == next_neck
    if is_neck { next_neck += rng.between(2, 6) }
    along = F64(i) / F64(bead_count - 1)

    // The heavy tail comes down first, and lays the rest of the strand out after it.
    airtime = 0.62 + 0.3 * along
    beads.push(Bead {
      at: spoon_position,
      velocity: (target(flick, along) - spoon_position) / airtime,
      airtime,
      area: sauce.spread / F64(bead_count) * thickness(along),
      is_joined: i < bead_count - 1,
      strength: if is_neck { neck_strength(sauce, flick, along, edit rng) } else { F64.infinity() },
      kick: point(rng.normal(), rng.normal()) * (sauce.spatter * (1.0 + 4.0 * flick.snap)),
    })
  }

  Strand { sauce, beads }
}

// The tip overshoots, in the direction that the hand was going at the end.
fn target(flick: Flick, along: F64) -> Point {
  flick.aim(along) + (flick.aim(1.0) - flick.aim(0.9)) * (2.5 * flick.snap * along.powi(4))
}

// A strand is shaped like a comet. This averages 1 over its length.
fn thickness(along: F64) -> F64 { 0.12 + 2.2 * (1.0 - along).pow(1.5) }

fn neck_strength(sauce: Sauce, flick: Flick, along: F64, edit rng: Rng) -> F64 {
  taper = 1.7 - along * along - 0.5 * along
  whiplash = 1.0 + 3.5 * flick.snap * along
  sauce.reach / F64(bead_count) * taper / whiplash * (0.9 + 0.5 * rng.float())
}

// How far a bead is above the plate, in millimeters. It's 0 once the bead has landed.
pub fn Strand.height(self, bead: Bead) -> F64 {
  max(0.0, gravity / 2.0 * @seconds * (bead.airtime - @seconds))
}

pub fn Strand.is_down(self, bead: Bead) -> Bool { @seconds >= bead.airtime }

pub fn Strand.has_landed(self) -> Bool { @beads.all(bead => @is_down(bead)) }

pub fn Strand.step(edit self, morsels: [Morsel]) {
  for i in 1..@beads.size {
    if @beads[i - 1].is_joined and not @is_down(@beads[i]) { @tug(i - 1, i) }
  }

  (before, now) = (@seconds, @seconds + step_seconds)
  for edit bead in @beads {
    if before >= bead.airtime { continue }
    bead.at += bead.velocity * (min(now, bead.airtime) - before)
    if now >= bead.airtime { bead.at = slide_off(bead.at, morsels) }
  }

  @seconds = now
}

// Two joined beads either snap apart, or pull on each other. One that has landed is stuck fast.
fn Strand.tug(edit self, back: Int, front: Int) {
  gap = @abreast(@beads[front], @beads[back]) - @beads[back].at
  if gap.length() > @beads[back].strength {
    @beads[back].is_joined = false
    @beads[front].velocity += @beads[back].kick
    return
  }

  drag = (@beads[front].travel() - @beads[back].travel()) * (cling / @beads[front].airtime)
  @beads[front].at -= gap * cling
  @beads[front].velocity -= drag
  if not @is_down(@beads[back]) {
    @beads[back].at += gap * cling
    @beads[back].velocity += drag
  }
}

// Where a bead will be when it's as far through its flight as another is now. The tip lags because
// it flies higher, and if that counted as stretching, even a dollop would be torn apart.
fn Strand.abreast(self, bead: Bead, other: Bead) -> Point {
  progress = min(@seconds / other.airtime, 1.0)
  bead.at + bead.velocity * (progress * bead.airtime - @seconds)
}

// Sauce that comes down on the food runs off to its edge.
fn slide_off(at: Point, morsels: [Morsel]) -> Point {
  morsel = morsels.first_where(under => under.at.distance_to(at) < under.radius) else return at
  morsel.at + polar((at - morsel.at).angle(), morsel.radius + 1.5)
}
