// The verdict on a season whose five critics have all finished.
import json { Json }
import ./aspect { Aspect }
import ./menu { Listing }
import ./season { Season }
import ./sitting { Sitting }

pub const most_stars = 3

// The totals that earn each star.
pub const star_totals = [400, 450, 480]

// What one measurement cost, over the five best plates.
pub data Loss is Json { key aspect: Aspect, marks: Int }

// Like a listing, it keeps its own copy of all that it shows. A later season has a higher `added`.
pub type SeasonVerdict {
  pub readonly season_id: Text,
  pub readonly added: Int,
  pub readonly listings: List<Listing>,
  pub readonly losses: List<Loss>,
}
  claim @listings.size == 5
  // Every mark is either won, or listed as lost.
  claim @listings.sum(listing => listing.score) + @losses.sum(loss => loss.marks) == 500
  claim every loss in @losses { loss.marks > 0 }
  // The largest comes first, and equal ones are in a review's order.
  claim every i in 1..@losses.size {
    @losses[i - 1].marks > @losses[i].marks
      or (@losses[i - 1].marks == @losses[i].marks
        and Int(@losses[i - 1].aspect) < Int(@losses[i].aspect))
  }

pub SeasonVerdict is Json

pub fn verdict_on(season: Season) -> SeasonVerdict? {
  claim (result is none) == not season.is_complete()
  claim if result is some(verdict) {
    verdict.season_id == season.id
      and verdict.total() == season.total()
      and identical(verdict.listings, season.dishes().map(dish => dish.listing))
  }

  claim if result is some(verdict) {
    every loss in verdict.losses {
      loss.marks == season.sittings.sum(sitting => lost_by_best(sitting, loss.aspect))
    }
  }

  if not season.is_complete() { return none }
  dishes = season.dishes()
  SeasonVerdict {
    season_id: season.id,
    added: dishes[dishes.size - 1].added,
    listings: dishes.map(dish => dish.listing),
    losses: largest_first(Aspect.all.map(aspect => {
      Loss { aspect, marks: season.sittings.sum(sitting => lost_by_best(sitting, aspect)) }
    })),
  }
}

// The marks that one measurement cost a finished sitting's best plate.
fn lost_by_best(sitting: Sitting, aspect: Aspect) -> Int {
  best = sitting.best() else panic("a finished sitting has a best plate")
  sitting.served[best].review.marks.sum(mark => if mark.aspect == aspect { mark.lost() } else { 0 })
}

fn largest_first(losses: [Loss]) -> List<Loss> {
  losses.filter(loss => loss.marks > 0).sorted_by(loss => -loss.marks)
}

pub fn SeasonVerdict.total(self) -> Int {
  claim result == 500 - @losses.sum(loss => loss.marks)

  @listings.sum(listing => listing.score)
}

pub fn stars_for(total: Int) -> Size {
  claim (result >= 1) == (total >= 400)
  claim (result >= 2) == (total >= 450)
  claim (result >= 3) == (total >= 480) and result <= 3

  star_totals.count(least => total >= least)
}

// Of equal totals, it's the earlier.
pub fn best_of(verdicts: [SeasonVerdict]) -> SeasonVerdict? {
  claim (result is none) == verdicts.is_empty()
  claim if result is some(best) {
    (any verdict in verdicts { identical(verdict, best) }) and every other in verdicts {
      other.total() < best.total() or (other.total() == best.total() and best.added <= other.added)
    }
  }

  verdicts.min_by(verdict => (-verdict.total(), verdict.added))
}
