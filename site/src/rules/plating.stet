// The shapes that sauce makes once it has landed. The page paints these, and the critic measures
// the same ones.
import json { Json }
import ./dish { Dish }
import ./point { Point }
import ./sauce { Sauce }

pub const spoonfuls_per_plate = 6

pub type Radius = F64 where 0.0 < it <= 100.0

// A disc of sauce.
pub data Dab is Json { at: Point, radius: Radius }

// Sauce that landed in one piece: its dabs, and a tapering band from each one to the next.
pub data Stroke is Json { dabs: List<Dab> }

// All that one spoonful left behind.
pub data Splash is Json { sauce: Sauce, strokes: List<Stroke> }

pub data Plating is Json { dish: Dish, splashes: List<Splash> = [] }

// The stroke as overlapping discs, no more than a millimeter apart.
pub fn Stroke.discs(self) -> List<Dab> {
  var discs: List<Dab> = [@dabs.first() else return []]
  for i in 1..@dabs.size {
    (from, to) = (@dabs[i - 1], @dabs[i])
    steps = from.at.distance_to(to.at).ceil().to_int_clamped(1, 1000)
    for step in 1..steps {
      fraction = F64(step) / F64(steps)
      radius = from.radius + (to.radius - from.radius) * fraction
      discs.push(Dab { at: from.at.toward(to.at, fraction), radius })
    }

    discs.push(to)
  }

  discs
}
