// The plate that the chef is working on, and the sauce that's still on its way there.
import random { Rng }
import ./dish { Dish }
import ./flick { Flick }
import ./landing { splash_of }
import ./plating { Plating, spoonfuls_per_plate }
import ./sauce { Sauce }
import ./strand { Strand, step_seconds }

pub type Bench {
  pub readonly plating: Plating,
  pub readonly flying: List<Strand> = [],
  // Time that has passed, but is too short to make a whole step.
  spare_seconds: F64 = 0.0,
}
  claim @plating.splashes.size + @flying.size <= spoonfuls_per_plate
  // Sauce that has landed stays as it fell, on the same dish.
  claim every method {
    spec landed = old @plating.splashes
    @plating.dish == old @plating.dish
      and landed.size <= @plating.splashes.size
      and identical(@plating.splashes[..landed.size], landed[..])
  }

pub fn Bench.new(dish: Dish) -> Bench { Bench { plating: Plating { dish } } }

pub fn Bench.spoonfuls_left(self) -> Size {
  claim result + @plating.splashes.size + @flying.size == 6

  spoonfuls_per_plate - @plating.splashes.size - @flying.size
}

// How many spoonfuls have at least begun to land.
pub fn Bench.touched_down(self) -> Int {
  @plating.splashes.size + @flying.count(strand => strand.beads.any(bead => strand.is_down(bead)))
}

// Returns false if the plate has had all its spoonfuls.
pub fn Bench.fling(edit self, sauce: Sauce, flick: Flick, edit rng: Rng) -> Bool {
  claim result == (old @spoonfuls_left() > 0)
  claim @spoonfuls_left() == max(old @spoonfuls_left() - 1, 0)

  if @spoonfuls_left() == 0 { return false }
  @flying.push(Strand(sauce, flick, edit rng))
  true
}

pub fn Bench.advance(edit self, seconds: F64) {
  claim @spoonfuls_left() == old @spoonfuls_left()

  morsels = @plating.dish.morsels()
  @spare_seconds += seconds
  while @spare_seconds >= step_seconds {
    @spare_seconds -= step_seconds
    for edit strand in @flying { strand.step(morsels) }
  }

  // Every flight takes the same time, so they land in the order that they left.
  while not @flying.is_empty() and @flying[0].has_landed() {
    @plating.splashes.push(splash_of(@flying.remove(0)))
  }
}
