// How a critic turns a plate's readings into marks, and marks into a score.
import ./aspect { Aspect, Readings }
import ./taste { Liking, Taste, Worth, full_score }

pub type Verdict = too_low | just_right | too_high

pub data Mark { key aspect: Aspect, reading: Size, verdict: Verdict, points: Size, worth: Worth }
  where points <= worth

// The size of a fault is the number of marks that it cost.
pub fn Mark.lost(self) -> Int {
  claim @points + result == @worth

  @worth - @points
}

pub fn Mark.is_complaint(self) -> Bool {
  claim result == (@verdict is :too_low | :too_high)

  @verdict != :just_right
}

// The marks are in the order that the critic mentions them. Only `judge` can make a Review.
pub type Review { pub readonly marks: List<Mark>, pub readonly score: Int }
  claim @marks.size == 4
  claim every aspect: Aspect { @marks.count(mark => mark.aspect == aspect) == 1 }
  claim @score == @marks.sum(mark => mark.points)
  claim 0 <= @score <= full_score
  claim @marks.sum(mark => mark.worth) == full_score
  // The largest fault comes first, and so on down.
  claim every later in 0..@marks.size {
    every earlier in 0..later { @marks[earlier].lost() >= @marks[later].lost() }
  }
  // Nothing is complained of for free, and no mark is docked in silence.
  claim every mark in @marks { mark.is_complaint() == (mark.lost() > 0) }

pub fn Review.complaints(self) -> List<Mark> {
  // The page points at the first of these, so that has to be the largest fault.
  claim result == @marks.filter(mark => mark.points < mark.worth)

  @marks.filter(mark => mark.is_complaint())
}

pub fn Review.points_for(self, aspect: Aspect) -> Size {
  claim any mark in @marks { mark.aspect == aspect and mark.points == result }
  claim every mark in @marks {
    if mark.aspect == aspect { mark.points == result }
  }

  (@marks.first_where(mark => mark.aspect == aspect) else panic("every aspect has a mark")).points
}

pub fn Review.lost_on(self, aspect: Aspect) -> Int {
  claim result >= 0
  claim every mark in @marks {
    if mark.aspect == aspect { result >= mark.worth - mark.points }
  }

  @marks.sum(mark => mark.lost_on(aspect))
}

fn Mark.lost_on(self, aspect: Aspect) -> Int {
  if @aspect == aspect { @lost() } else { 0 }
}

pub proof fn every_mark_is_won_or_lost(review: Review) {
  claim review.score
      + review.lost_on(:balance)
      + review.lost_on(:space)
      + review.lost_on(:spots)
      + review.lost_on(:sweep)
    == 100

  each_loss_has_one_aspect(review.marks)
  prove every aspect: Aspect {
    review.lost_on(aspect) == review.marks.sum(mark => mark.lost_on(aspect))
  }
}

proof fn each_loss_has_one_aspect(marks: [Mark]) {
  claim marks.sum(mark => mark.points)
      + marks.sum(mark => mark.lost_on(:balance))
      + marks.sum(mark => mark.lost_on(:space))
      + marks.sum(mark => mark.lost_on(:spots))
      + marks.sum(mark => mark.lost_on(:sweep))
    == marks.sum(mark => mark.worth)

  if marks.size > 0 { each_loss_has_one_aspect(marks[1..]) }
}

pub fn judge(taste: Taste, readings: Readings) -> Review {
  claim every mark in result.marks { is_fair(mark, taste, readings) }
  claim every mark in result.marks { mark.points == points_due(mark.aspect, taste, readings) }
  claim result.score == Aspect.all.sum(aspect => points_due(aspect, taste, readings))
  claim (result.score == full_score) == pleases(taste, readings)

  // Equal faults keep the order of the aspects.
  claim every i in 1..result.marks.size {
    result.marks[i - 1].lost() > result.marks[i].lost()
      or Int(result.marks[i - 1].aspect) < Int(result.marks[i].aspect)
  }

  var marks: List<Mark> = [
    mark_for(:balance, taste, readings),
    mark_for(:space, taste, readings),
    mark_for(:spots, taste, readings),
    mark_for(:sweep, taste, readings),
  ]
  marks.sort_by(mark => -mark.lost())
  Review { marks, score: marks.sum(mark => mark.points) }
}

// A fair mark quotes what was measured, and is right about which way that's wrong.
pub spec fn is_fair(mark: Mark, taste: Taste, readings: Readings) -> Bool {
  liking = taste.get(mark.aspect)
  mark.reading == readings.get(mark.aspect)
    and mark.worth == liking.worth
    and (mark.verdict == :too_low) == (mark.reading < liking.low)
    and (mark.verdict == :too_high) == (mark.reading > liking.high)
}

// A reading earns the share of its worth that it has left of the critic's patience, rounded down.
spec fn points_due(aspect: Aspect, taste: Taste, readings: Readings) -> Int {
  opaque

  (liking, reading) = (taste.get(aspect), readings.get(aspect))
  miss = max(0, max(liking.low - reading, reading - liking.high))
  liking.worth * max(0, aspect.patience - miss) / aspect.patience
}

pub spec fn pleases(taste: Taste, readings: Readings) -> Bool {
  every aspect: Aspect {
    taste.get(aspect).low <= readings.get(aspect) <= taste.get(aspect).high
  }
}

fn mark_for(aspect: Aspect, taste: Taste, readings: Readings) -> Mark {
  claim result.points == points_due(aspect, taste, readings)

  (liking, reading) = (taste.get(aspect), readings.get(aspect))
  (verdict, miss) = if reading < liking.low {
    (Verdict.too_low, liking.low - reading)
  } else if reading > liking.high {
    (Verdict.too_high, reading - liking.high)
  } else {
    (Verdict.just_right, 0)
  }

  // Rounding up makes even the smallest miss cost a mark.
  lost = (liking.worth * min(miss, aspect.patience)).ceil_div(aspect.patience)
  Mark { aspect, reading, verdict, points: liking.worth - lost, worth: liking.worth }
}

// A chef who does as the critic says, without overshooting, is never marked down for it.
pub proof fn advice_never_hurts(taste: Taste, first: Readings, second: Readings) {
  // That holds for each mark, whatever becomes of the other three readings.
  claim every was in judge(taste, first).marks {
    every now in judge(taste, second).marks {
      if now.aspect == was.aspect and follows_advice(taste, was.aspect, first, second) {
        now.points >= was.points
      }
    }
  }

  claim if (every aspect: Aspect { follows_advice(taste, aspect, first, second) }) {
    judge(taste, second).score >= judge(taste, first).score
  }

  // The score is the sum of these four, and none of them falls.
  nearer_earns_no_less(:balance, taste, first, second)
  nearer_earns_no_less(:space, taste, first, second)
  nearer_earns_no_less(:spots, taste, first, second)
  nearer_earns_no_less(:sweep, taste, first, second)
}

proof fn nearer_earns_no_less(aspect: Aspect, taste: Taste, first: Readings, second: Readings) {
  claim if follows_advice(taste, aspect, first, second) {
    points_due(aspect, taste, second) >= points_due(aspect, taste, first)
  }
}

spec fn follows_advice(taste: Taste, aspect: Aspect, first: Readings, second: Readings) -> Bool {
  liking = taste.get(aspect)
  first.get(aspect) <= second.get(aspect) <= liking.high
    or liking.low <= second.get(aspect) <= first.get(aspect)
}
