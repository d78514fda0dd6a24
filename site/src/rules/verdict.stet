// The verdict on a season whose five critics have all finished.
import json { Json }
import ./aspect { Aspect }
import ./menu { Listing }
import ./review { Review, every_mark_is_won_or_lost }
import ./season { Season }

pub const most_stars = 3

// The totals that earn each star.
pub const star_totals = [400, 450, 480]

// What one measurement cost, over the five best plates.
pub data Loss is Json { key aspect: Aspect, marks: Int }

// Like a listing, it keeps its own copy of all that it shows. A later season has a higher `added`.
pub type SeasonVerdict {
  pub readonly season_id: Text,
  pub readonly added: Int,
  pub readonly listings: List<Listing>,
  pub readonly losses: List<Loss>,
}
  claim @listings.size == 5
  // Every mark is either won, or listed as lost.
  claim @listings.sum(listing => listing.score) + @losses.sum(loss => loss.marks) == 500
  claim every loss in @losses { loss.marks > 0 }
  // The largest comes first, and equal ones are in a review's order.
  claim every i in 1..@losses.size {
    @losses[i - 1].marks > @losses[i].marks
      or (@losses[i - 1].marks == @losses[i].marks
        and Int(@losses[i - 1].aspect) < Int(@losses[i].aspect))
  }

pub SeasonVerdict is Json

pub fn verdict_on(season: Season) -> SeasonVerdict? {
  claim (result is none) == not season.is_complete()
  claim if result is some(verdict) {
    verdict.season_id == season.id
      and verdict.total() == season.total()
      and identical(verdict.listings, season.dishes().map(dish => dish.listing))
  }

  // Each measurement that cost the best plates anything is listed, with all that it cost them.
  claim if result is some(verdict) {
    (every loss in verdict.losses { loss.marks == lost_on(best_reviews(season), loss.aspect) })
      and every aspect: Aspect {
        lost_on(best_reviews(season), aspect) == 0
          or any loss in verdict.losses { loss.aspect == aspect }
      }
  }

  if not season.is_complete() { return none }
  (dishes, reviews) = (season.dishes(), best_reviews(season))
  prove every i in 0..5 { dishes[i].listing.score == reviews[i].score }
  SeasonVerdict {
    season_id: season.id,
    added: dishes[dishes.size - 1].added,
    listings: dishes.map(dish => dish.listing),
    losses: losses_in(reviews),
  }
}

fn best_reviews(season: Season) -> List<Review> {
  season.sittings.map(sitting => {
    sitting.served[sitting.best() else panic("a finished sitting has a best plate")].review
  })
}

fn lost_on(reviews: [Review], aspect: Aspect) -> Int {
  reviews.sum(review => review.lost_on(aspect))
}

fn losses_in(reviews: [Review]) -> List<Loss> {
  claim reviews.sum(review => review.score) + result.sum(loss => loss.marks) == 100 * reviews.size

  proof all_marks_are_won_or_lost(reviews)
  largest_first([
    Loss { aspect: :balance, marks: lost_on(reviews, :balance) },
    Loss { aspect: :space, marks: lost_on(reviews, :space) },
    Loss { aspect: :spots, marks: lost_on(reviews, :spots) },
    Loss { aspect: :sweep, marks: lost_on(reviews, :sweep) },
  ])
}

proof fn all_marks_are_won_or_lost(reviews: [Review]) {
  claim reviews.sum(review => review.score)
      + lost_on(reviews, :balance)
      + lost_on(reviews, :space)
      + lost_on(reviews, :spots)
      + lost_on(reviews, :sweep)
    == 100 * reviews.size

  if reviews.size > 0 {
    all_marks_are_won_or_lost(reviews[1..])
    every_mark_is_won_or_lost(reviews[0])
  }
}

fn largest_first(losses: [Loss]) -> List<Loss> {
  proved require every loss in losses { loss.marks >= 0 }
  claim result.sum(loss => loss.marks) == losses.sum(loss => loss.marks)

  losses.filter(loss => loss.marks > 0).sorted_by(loss => -loss.marks)
}

pub fn SeasonVerdict.total(self) -> Int {
  claim result == 500 - @losses.sum(loss => loss.marks)

  @listings.sum(listing => listing.score)
}

pub fn stars_for(total: Int) -> Size {
  claim (result >= 1) == (total >= 400)
  claim (result >= 2) == (total >= 450)
  claim (result >= 3) == (total >= 480) and result <= 3

  star_totals.count(least => total >= least)
}

// Of equal totals, it's the earlier.
pub fn best_of(verdicts: [SeasonVerdict]) -> SeasonVerdict? {
  claim (result is none) == verdicts.is_empty()
  claim if result is some(best) {
    (any verdict in verdicts { identical(verdict, best) }) and every other in verdicts {
      other.total() < best.total() or (other.total() == best.total() and best.added <= other.added)
    }
  }

  verdicts.min_by(verdict => (-verdict.total(), verdict.added))
}
