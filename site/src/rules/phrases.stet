// All that a critic can say, apart from the measurements themselves. A barb says only which way a
// reading is wrong, so it's true however small the miss was.
import ./aspect { Aspect }
import ./critic { Manner }
import ./review { Verdict }

// Each list has at least three, so that a critic needn't repeat one in a sitting.
pub fn barbs(aspect: Aspect, verdict: Verdict) -> List<Text> {
  match (aspect, verdict) {
    (:balance, :too_high) => [
      "Was the kitchen at sea?",
      "I held on to the table, as a precaution.",
      "The sauce is leaving, and I envy it.",
      "I have seen towers in Pisa with more poise.",
    ]
    (:balance, :too_low) => [
      "So level-headed that I assume it has a pension.",
      "I ordered dinner, and was brought a spirit level.",
      "It has all the daring of a roundabout.",
      "Equilibrium is for accountants.",
    ]
    (:balance, :just_right) => [
      "It sits as it should.",
      "Poised, annoyingly.",
      "I didn't tilt my head once.",
    ]
    (:space, :too_high) => [
      "I did not cross town to review the crockery.",
      "Is the rest of it arriving by post?",
      "One could park here.",
      "I take it the sauce is rationed.",
    ]
    (:space, :too_low) => [
      "I am told there is a plate under this.",
      "I should have brought boots.",
      "The food is signaling for a lifeboat.",
      "A moat is not a garnish.",
    ]
    (:space, :just_right) => [
      "It breathes. So, briefly, did I.",
      "You knew when to stop.",
      "The silence is well judged.",
    ]
    (:spots, :too_high) => [
      "The plate should see a dermatologist.",
      "Did somebody sneeze?",
      "I have alerted the forensics team.",
      "My cuffs and I feel unsafe.",
    ]
    (:spots, :too_low) => [
      "Where is the evidence of a struggle?",
      "Was this flung, or filed?",
      "I wanted a galaxy, and got a cloudy night.",
      "Tidiness is what people have instead of talent.",
    ]
    (:spots, :just_right) => [
      "I counted twice, hoping.",
      "Just the right amount of accident.",
      "I would not change a drop.",
    ]
    (:sweep, :too_high) => [
      "Like my last marriage, it went on.",
      "I had to stop halfway along for a sandwich.",
      "It needs an editor.",
      "I asked for a gesture, and got a commute.",
    ]
    (:sweep, :too_low) => [
      "It gives up just as it gets interesting.",
      "I blinked, and missed it.",
      "Is the wrist injured, or merely shy?",
      "A cough, where I had hoped for an aria.",
    ]
    (:sweep, :just_right) => [
      "That is a wrist with an education.",
      "It ends where I would have.",
      "Almost calligraphy.",
    ]
  }
}

pub type Mood = appalled | unimpressed | grudging | charmed | smitten

pub table mood_at(score: Int) -> Mood {
  100     => :smitten
  85..=99 => :charmed
  65..=84 => :grudging
  40..=64 => :unimpressed
  else    => :appalled
}

// A headline names no fault, which leaves the largest to be mentioned first.
pub fn headlines(manner: Manner, mood: Mood) -> [Str; 3] {
  match (manner, mood) {
    (:withering, :appalled) => [
      "I assume it was dropped.",
      "Oh. You meant it.",
      "My condolences to the plate.",
    ]
    (:withering, :unimpressed) => [
      "Well, it is certainly sauce.",
      "How brave of you.",
      "I have had worse, in hospital.",
    ]
    (:withering, :grudging) => [
      "Adequate, I regret to say.",
      "Nearly worth looking at.",
      "Not actively offensive.",
    ]
    (:withering, :charmed) => ["I almost felt something.", "Irritatingly close.", "Who helped you?"]
    (:theatrical, :appalled) => [
      "Fetch my smelling salts!",
      "A tragedy in one course!",
      "Why do you hate me?",
    ]
    (:theatrical, :unimpressed) => [
      "I dressed up for this?",
      "My heart! It feels nothing!",
      "Lower the curtain!",
    ]
    (:theatrical, :grudging) => [
      "A flicker! A faint flicker!",
      "Promise, cruelly wasted!",
      "You toy with me, chef!",
    ]
    (:theatrical, :charmed) => [
      "So close that I could weep!",
      "Agony! Exquisite agony!",
      "I nearly swooned!",
    ]
    (:pedantic, :appalled) => ["Incorrect.", "See me after service.", "I have run out of red ink."]
    (:pedantic, :unimpressed) => [
      "Well outside tolerance.",
      "I have some corrections.",
      "Please show your working.",
    ]
    (:pedantic, :grudging) => [
      "A passable draft.",
      "Approximately dinner.",
      "Accepted, with major revisions.",
    ]
    (:pedantic, :charmed) => ["Very nearly correct.", "A small erratum.", "Close is not a unit."]
    (_, :smitten) => [
      "I have nothing to add. How dare you.",
      "Flawless. I am ruined.",
      "Perfect. Tell no one I said so.",
    ]
  }
}

pub table greeting(manner: Manner) -> Str {
  :withering  => "Do take your time. I am already disappointed."
  :theatrical => "Astonish me, chef! I have a carriage waiting!"
  :pedantic   => "You may begin. I have brought my own calipers."
}

pub table demand_for_another(manner: Manner, is_last_chance: Bool) -> Str {
  :withering  | false => "Take it away, and do it on purpose this time."
  :withering  | true  => "One more. I can bear it if you can."
  :theatrical | false => "Remove it from my sight! Again!"
  :theatrical | true  => "One final act, chef. Make me live!"
  :pedantic   | false => "Kindly revise and resubmit."
  :pedantic   | true  => "You have one resubmission remaining."
}

pub table farewell(manner: Manner) -> Str {
  :withering  => "That will do. My coat, please."
  :theatrical => "Enough! I must go and lie down!"
  :pedantic   => "This concludes the examination."
}
