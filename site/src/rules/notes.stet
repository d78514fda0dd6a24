// What the chef can work out about a critic from the reviews so far.
import ./aspect { Aspect }
import ./review { Mark }
import ./sitting { Sitting }

// The highest reading that was called too low, the lowest that was called too high, and the latest
// that was just right.
pub data Hunch { over: Size? = none, under: Size? = none, liked: Size? = none }

pub fn hunch_about(sitting: Sitting, aspect: Aspect) -> Hunch {
  // The notes never steer the chef away from what the critic wants.
  claim is_sound(result, sitting, aspect)

  // Nor do they forget anything that the critic has said.
  claim every plate in sitting.served {
    every mark in plate.review.marks {
      if mark.aspect == aspect { remembers(result, mark) }
    }
  }

  var hunch = Hunch {}
  for plate in sitting.served {
    invariant is_sound(hunch, sitting, aspect)

    for mark in plate.review.marks {
      if mark.aspect == aspect { hunch.learn(mark) }
    }
  }

  hunch
}

spec fn is_sound(hunch: Hunch, sitting: Sitting, aspect: Aspect) -> Bool {
  liking = sitting.critic.taste.get(aspect)
  (if hunch.over is some(over) { over < liking.low } else { true })
    and (if hunch.under is some(under) { liking.high < under } else { true })
    and (if hunch.liked is some(liked) { liking.low <= liked <= liking.high } else { true })
}

spec fn remembers(hunch: Hunch, mark: Mark) -> Bool {
  match mark.verdict {
    :too_low => hunch.over is some(over) and over >= mark.reading
    :too_high => hunch.under is some(under) and under <= mark.reading
    :just_right => hunch.liked is not none
  }
}

fn Hunch.learn(edit self, mark: Mark) {
  match mark.verdict {
    :too_low => @over = max(mark.reading, @over else mark.reading)
    :too_high => @under = min(mark.reading, @under else mark.reading)
    :just_right => @liked = mark.reading
  }
}

pub fn Hunch.describe(self, aspect: Aspect) -> Text {
  if @liked is some(liked) { return "Liked {aspect.amount(liked)}" }
  match (@over, @under) {
    (some(over), some(under)) => "Wants between {over} and {aspect.amount(under)}"
    (some(over), none) => "Wants more than {aspect.amount(over)}"
    (none, some(under)) => "Wants under {aspect.amount(under)}"
    (none, none) => "No idea yet"
  }
}
