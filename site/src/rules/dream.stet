// The plate that a critic dreams of. It's flung with the player's own spoon and sauces, so a
// critic whose tastes come from it can always be satisfied.
import math { tau }
import random { Rng }
import ./dish { Dish }
import ./flick { Flick }
import ./landing { fling }
import ./plating { Plating, spoonfuls_per_plate }
import ./point { Point, polar }
import ./sauce { Sauce }

pub fn dream_of(dish: Dish, edit rng: Rng) -> Plating {
  claim result.splashes.size <= 6

  sauces = rng.sample(Sauce.all, 2)
  count = rng.between(2, spoonfuls_per_plate)

  // The spoonfuls are spaced round the whole plate, or else they crowd to one side of it.
  spacing = tau / F64(count) * (if rng.chance(0.4) { 1.0 } else { 0.2 + 0.5 * rng.float() })
  first_angle = tau * rng.float()
  length = 70.0 + 250.0 * rng.float()
  snap = rng.float().powi(3)

  var plating = Plating { dish }
  for i in 0..count {
    flick = Flick { guides: arc(first_angle + spacing * F64(i), length, edit rng), snap }
    plating.splashes.push(fling(sauces[i % 2], flick, dish.morsels(), edit rng))
  }

  plating
}

// Guides for a curve that goes round the food, with its middle at the given angle.
fn arc(angle: F64, typical_length: F64, edit rng: Rng) -> [Point; 4] {
  radius = 66.0 + 42.0 * rng.float()
  turn = typical_length * (0.6 + 0.4 * rng.float()) / radius
  [
    polar(angle - turn / 2.0, radius),
    polar(angle - turn / 6.0, radius),
    polar(angle + turn / 6.0, radius),
    polar(angle + turn / 2.0, radius),
  ]
}
