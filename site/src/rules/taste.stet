// What a critic wants from a plate.
import ./aspect { Aspect }

pub const full_score = 100

pub type Worth = Int where 1 <= it <= full_score

// Any reading from `low` to `high` earns all the marks that its aspect is worth.
pub data Liking { low: Size, high: Size, worth: Worth } where low <= high

pub data Taste { balance: Liking, space: Liking, spots: Liking, sweep: Liking }
  where balance.worth + space.worth + spots.worth + sweep.worth == full_score

pub fn Taste.get(self, aspect: Aspect) -> Liking {
  claim result == [@balance, @space, @spots, @sweep][Int(aspect)]

  match aspect {
    :balance => @balance
    :space => @space
    :spots => @spots
    :sweep => @sweep
  }
}

// What the critic cares about most.
pub fn Taste.obsession(self) -> Aspect {
  claim every aspect: Aspect { @get(result).worth >= @get(aspect).worth }

  var most = Aspect.balance
  if @space.worth > @get(most).worth { most = :space }
  if @spots.worth > @get(most).worth { most = :spots }
  if @sweep.worth > @get(most).worth { most = :sweep }
  most
}
