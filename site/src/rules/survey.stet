// Measuring a plate. Sauce that missed the plate, or is hidden under the food, doesn't count.
import ./aspect { Readings }
import ./grid { Grid, Island }
import ./plating { Plating }
import ./point { Point }
import ./sweep { Sweep, sweeps }

// A patch of sauce is a stray spot if it's no larger than this many square millimeters, which is
// about 14 mm across. A speck below the lower limit is too small to see.
const largest_spot = 150
const smallest_spot = 3

// The shapes that a critic can point at. Each reading is worked out from one of them.
pub data Survey {
  center_of_weight: Point,
  bare_percent: Size,
  spots: List<Island>,
  longest_sweep: Sweep,
}

pub fn Survey.readings(self) -> Readings {
  // Each reading is of the shape that the page draws for it.
  claim result.spots == @spots.size and result.space == @bare_percent
  claim result.balance == whole(@center_of_weight.length())
  claim result.sweep == whole(@longest_sweep.length())

  Readings {
    balance: whole(@center_of_weight.length()),
    space: @bare_percent,
    spots: @spots.size,
    sweep: whole(@longest_sweep.length()),
  }
}

// Returns none if there's no sauce on the plate, since then there's nothing to review.
pub fn survey(plating: Plating) -> Survey? {
  // The limits are the README's, written out, so that changing a constant can't change the rule.
  spec patches = Grid(plating).islands()
  claim (result is none) == (every patch in patches { patch.area < 3 })
  claim if result is some(found) {
    identical(found.spots, patches.filter(it => it.area >= 3).filter(it => it.area <= 150))
  }

  claim terminates

  grid = Grid(plating)
  islands = grid.islands().filter(island => island.area >= smallest_spot)
  if islands.is_empty() { return none }
  bare = grid.count(:bare)
  Survey {
    center_of_weight: center_of_weight(islands),
    bare_percent: whole(100.0 * F64(bare) / F64(bare + grid.count(:food) + grid.count(:sauce))),
    spots: islands.filter(island => island.area <= largest_spot),
    longest_sweep: sweeps(plating).max_by(sweep => sweep.length()) else Sweep {},
  }
}

fn center_of_weight(islands: [Island]) -> Point {
  var total = Point {}
  for island in islands { total += island.center * F64(island.area) }
  total / F64(islands.sum(island => island.area))
}

fn whole(amount: F64) -> Size { amount.round().to_int_clamped(0, 1_000_000) }
