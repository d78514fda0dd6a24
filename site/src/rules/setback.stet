// Noticing that a plate has earned less for something than the plate before it did.
import ./aspect { Aspect }
import ./review { Review }
import ./sitting { Sitting }

// A mark that has fallen.
pub data Setback { aspect: Aspect, from: Size, to: Size } where to < from

// The largest fall since the plate just before. `attempt` counts from 0.
pub fn setback_on(sitting: Sitting, attempt: Size) -> Setback? {
  require attempt < sitting.served.size

  // There's one exactly when a mark has fallen, which it can't have on a critic's first plate.
  claim (result is not none)
    == (attempt > 0
      and has_fallen(sitting.served[attempt - 1].review, sitting.served[attempt].review))

  // Its numbers are those that the two reviews list. Of equal falls, it's the earliest aspect's.
  claim if result is some(setback) {
    (earlier, later) = (sitting.served[attempt - 1].review, sitting.served[attempt].review)
    lists(earlier, setback.aspect, setback.from)
      and lists(later, setback.aspect, setback.to)
      and is_largest_fall(setback, earlier, later)
  }

  // A worse score never passes in silence, and a chef who changes nothing is never told off.
  claim if attempt > 0 {
    (earlier, later) = (sitting.served[attempt - 1], sitting.served[attempt])
    (if later.review.score < earlier.review.score { result is not none })
      and (if later.survey.readings() == earlier.survey.readings() { result is none })
  }

  if attempt == 0 { return none }
  setback_between(sitting.served[attempt - 1].review, sitting.served[attempt].review)
}

fn setback_between(earlier: Review, later: Review) -> Setback? {
  claim (result is not none) == has_fallen(earlier, later)
  claim if result is some(setback) { is_largest_fall(setback, earlier, later) }
  claim if later.score < earlier.score { result is not none }

  proof score_by_aspect(earlier)
  proof score_by_aspect(later)
  aspect = try Aspect.all.max_by(it => earlier.points_for(it) - later.points_for(it))
  (from, to) = (earlier.points_for(aspect), later.points_for(aspect))
  if to < from { Setback { aspect, from, to } } else { none }
}

proof fn score_by_aspect(review: Review) {
  claim review.score == Aspect.all.sum(aspect => review.points_for(aspect))

  prove every i in 0..4 {
    review.marks[i].points == review.points_for(review.marks[i].aspect)
  }

  prove review.marks == [review.marks[0], review.marks[1], review.marks[2], review.marks[3]]
}

spec fn is_largest_fall(setback: Setback, earlier: Review, later: Review) -> Bool {
  every was in earlier.marks {
    every now in later.marks {
      (fall, largest) = (was.points - now.points, setback.from - setback.to)
      if now.aspect == was.aspect {
        fall < largest or (fall == largest and Int(setback.aspect) <= Int(was.aspect))
      }
    }
  }
}

spec fn has_fallen(earlier: Review, later: Review) -> Bool {
  any was in earlier.marks {
    any now in later.marks { now.aspect == was.aspect and now.points < was.points }
  }
}

spec fn lists(review: Review, aspect: Aspect, points: Int) -> Bool {
  any mark in review.marks { mark.aspect == aspect and mark.points == points }
}

pub fn Setback.describe(self) -> Text {
  claim result.ends_with(" from " + @from.with_noun("mark") + " to {@to}.")

  "You've gone backward on {@aspect.label.lower_ascii()}, from {@from.with_noun("mark")} to {@to}."
}
