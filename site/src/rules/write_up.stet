// Putting a review into words.
import math { tau }
import ./aspect { Aspect }
import ./critic { Critic }
import ./phrases { barbs, demand_for_another, farewell, headlines, mood_at }
import ./point { Point }
import ./review { Mark, Verdict }
import ./sitting { Served, plates_per_sitting }
import ./taste { full_score }

// The `finding` is what was measured, and the `order` is what to do about it.
pub data Remark { mark: Mark, finding: Text, barb: Text, order: Text? }

pub data WriteUp { headline: Text, remarks: List<Remark>, closing: Text }

// `attempt` counts from 0.
pub fn write_up(critic: Critic, plate: Served, attempt: Size) -> WriteUp {
  // There's a remark for each mark and for nothing else, in the same order.
  claim result.remarks.size == plate.review.marks.size
  claim every i, remark in result.remarks { remark.mark == plate.review.marks[i] }

  // Each remark quotes its measurement, and only a complaint demands a change.
  claim every remark in result.remarks {
    remark.finding.starts_with(remark.mark.aspect.amount(remark.mark.reading))
      and (remark.order is not none) == remark.mark.is_complaint()
  }

  // The words are the ones for that fault, and an order never sends the chef the wrong way.
  claim every remark in result.remarks {
    barbs(remark.mark.aspect, remark.mark.verdict).has(remark.barb)
      and if remark.order is some(order) { order.ends_with(cure_for(remark.mark)) } else { true }
  }

  // The headline suits the score, and only a perfect plate is called perfect.
  claim headlines(critic.manner, mood_at(plate.review.score)).has(result.headline)
  claim headlines(critic.manner, :smitten).has(result.headline) == (plate.review.score == 100)

  // Another plate is demanded exactly when one is allowed, and the third is called the last.
  claim (result.closing == farewell(critic.manner)) == (plate.review.score == 100 or attempt >= 2)
  claim if plate.review.score < 100 and attempt < 2 {
    result.closing == demand_for_another(critic.manner, attempt == 1)
  }

  variation = critic.table_number + attempt
  score = plate.review.score
  WriteUp {
    headline: headlines(critic.manner, mood_at(score))[variation % 3],
    remarks: plate.review.marks.map(
      mark => remark_on(mark, plate.survey.center_of_weight, variation)
    ),
    closing: if score == full_score or attempt + 1 >= plates_per_sitting {
      farewell(critic.manner)
    } else {
      demand_for_another(critic.manner, attempt + 2 == plates_per_sitting)
    },
  }
}

spec fn cure_for(mark: Mark) -> Str {
  (to_raise, to_lower) = match mark.aspect {
    :balance => (" more lopsided.", " more centered.")
    :space => (" more bare plate.", " less bare plate.")
    :spots => (" more spots.", " fewer spots.")
    :sweep => (" longer.", " shorter.")
  }

  if mark.verdict == :too_low { to_raise } else { to_lower }
}

fn remark_on(mark: Mark, center_of_weight: Point, variation: Int) -> Remark {
  choices = barbs(mark.aspect, mark.verdict)
  Remark {
    mark,
    finding: mark.aspect.amount(mark.reading) + what_was_measured(mark, center_of_weight),
    barb: choices[(variation + Int(mark.aspect)) % choices.size],
    order: order_for(mark),
  }
}

fn what_was_measured(mark: Mark, center_of_weight: Point) -> Text {
  match mark.aspect {
    :balance if mark.reading < 5 => " off center."
    :balance => " off center, toward {clock_hour(center_of_weight)} o'clock."
    :space => " of the plate is bare."
    :spots => " on the loose."
    :sweep => " of unbroken line."
  }
}

// Twelve o'clock is the far side of the plate.
fn clock_hour(at: Point) -> Int {
  (at.angle() / tau * 12.0 + 2.0).round().to_int_clamped(-12, 12).floor_mod(12) + 1
}

fn order_for(mark: Mark) -> Text? {
  change = try change_wanted(mark.aspect, mark.verdict)
  degree = if mark.lost() * 5 <= mark.worth {
    "Slightly"
  } else if mark.lost() * 5 <= mark.worth * 3 {
    "Distinctly"
  } else {
    "Far"
  }

  "{degree} {change}."
}

table change_wanted(aspect: Aspect, verdict: Verdict) -> Str? {
  _        | :just_right => none
  :balance | :too_low    => "more lopsided"
  :balance | :too_high   => "more centered"
  :space   | :too_low    => "more bare plate"
  :space   | :too_high   => "less bare plate"
  :spots   | :too_low    => "more spots"
  :spots   | :too_high   => "fewer spots"
  :sweep   | :too_low    => "longer"
  :sweep   | :too_high   => "shorter"
}
