// No claim can know what a joke means. So these tests pick out the telling words of every phrase,
// and say what plate they'd be true of. A new phrase fails until it has been placed here too.
import ./aspect { Readings }
import ./review { judge }
import ./taste { Liking, Taste }

const moderate = Taste {
  balance: Liking { low: 30, high: 40, worth: 25 },
  space: Liking { low: 75, high: 77, worth: 25 },
  spots: Liking { low: 8, high: 12, worth: 25 },
  sweep: Liking { low: 100, high: 130, worth: 25 },
}

const pleasing = Readings { balance: 35, space: 76, spots: 10, sweep: 115 }

fn say_in_turn(phrases: [Text], telling_words: [Str]) -> Bool {
  phrases.size == telling_words.size
    and every i, phrase in phrases { phrase.contains(telling_words[i]) }
}

// Whether these are the barbs for a plate that's pleasing in all but this one reading.
fn draws(aspect: Aspect, reading: Size, telling_words: [Str]) -> Bool {
  readings = match aspect {
    :balance => Readings { ..pleasing, balance: reading }
    :space => Readings { ..pleasing, space: reading }
    :spots => Readings { ..pleasing, spots: reading }
    :sweep => Readings { ..pleasing, sweep: reading }
  }

  mark = judge(moderate, readings).marks.first_where(it => it.aspect == aspect) else return false
  say_in_turn(barbs(aspect, mark.verdict), telling_words)
}

test "a centered plate is called dull, and a lopsided one seasick" {
  expect draws(:balance, 0, ["level-headed", "spirit level", "roundabout", "Equilibrium"])
  expect draws(:balance, 35, ["as it should", "Poised", "didn't tilt"])
  expect draws(:balance, 130, ["at sea", "held on", "is leaving", "Pisa"])
}

test "a crowded plate is called a flood, and a bare one a car park" {
  expect draws(:space, 55, ["plate under this", "boots", "lifeboat", "moat"])
  expect draws(:space, 76, ["breathes", "when to stop", "well judged"])
  expect draws(:space, 90, ["crockery", "by post", "park here", "rationed"])
}

test "a spotless plate is called tidy, and only a spattered one sees the dermatologist" {
  expect draws(:spots, 0, ["Where is the evidence", "filed", "cloudy night", "Tidiness"])
  expect draws(:spots, 10, ["counted twice", "right amount", "not change a drop"])
  expect draws(:spots, 60, ["dermatologist", "sneeze", "forensics", "cuffs"])
}

test "a short sweep is called a cough, and a long one a commute" {
  expect draws(:sweep, 5, ["gives up", "blinked", "shy", "cough"])
  expect draws(:sweep, 115, ["an education", "ends where I would", "calligraphy"])
  expect draws(:sweep, 340, ["went on", "stop halfway", "editor", "commute"])
}

test mood_at {
  0   => :appalled
  39  => :appalled
  40  => :unimpressed
  64  => :unimpressed
  65  => :grudging
  84  => :grudging
  85  => :charmed
  99  => :charmed
  100 => :smitten
}

fn heads(manner: Manner, score: Int, telling_words: [Str]) -> Bool {
  say_in_turn(headlines(manner, mood_at(score)).map(headline => "{headline}"), telling_words)
}

test "a headline is as kind as its score" {
  expect heads(:withering, 10, ["dropped", "You meant it", "condolences"])
  expect heads(:withering, 50, ["certainly sauce", "brave", "in hospital"])
  expect heads(:withering, 75, ["Adequate", "Nearly worth", "Not actively"])
  expect heads(:withering, 95, ["almost felt", "close", "Who helped"])
  expect heads(:theatrical, 10, ["smelling salts", "tragedy", "hate me"])
  expect heads(:theatrical, 50, ["dressed up", "feels nothing", "curtain"])
  expect heads(:theatrical, 75, ["flicker", "Promise", "toy with me"])
  expect heads(:theatrical, 95, ["So close", "Exquisite", "nearly swooned"])
  expect heads(:pedantic, 10, ["Incorrect", "See me", "red ink"])
  expect heads(:pedantic, 50, ["outside tolerance", "corrections", "your working"])
  expect heads(:pedantic, 75, ["passable", "Approximately", "major revisions"])
  expect heads(:pedantic, 95, ["nearly correct", "small erratum", "Close"])
  expect Manner.all.all(manner => heads(manner, 100, ["nothing to add", "Flawless", "Perfect"]))
}

fn closes(manner: Manner, telling_words: [Str]) -> Bool {
  say_in_turn(
    [demand_for_another(manner, false), demand_for_another(manner, true), farewell(manner)],
    telling_words,
  )
}

test "a critic asks for another, then for a last one, and then leaves" {
  expect closes(:withering, ["Take it away", "One more", "My coat"])
  expect closes(:theatrical, ["Again", "One final act", "must go"])
  expect closes(:pedantic, ["resubmit", "one resubmission remaining", "concludes"])
}
