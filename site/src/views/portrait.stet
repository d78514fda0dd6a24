// A critic's face. The features follow from the table number, and the expression from the mood.
import random
import ../rules/critic { Critic }
import ../rules/phrases { Mood }

type Hair = bald | bun | bob | quiff | beret
type Eyewear = bare | monocle | spectacles

data Looks {
  skin: Literal,
  hair_color: Literal,
  coat: Literal,
  hair: Hair,
  eyewear: Eyewear,
  has_mustache: Bool,
}

const skins: [Literal; 5] = ["#f4d3b5", "#e8b892", "#cf9668", "#a96f47", "#855636"]
const hair_colors: [Literal; 4] = ["#2c221d", "#8c8884", "#e9e4da", "#8e3f1d"]
const coats: [Literal; 4] = ["#2a2f45", "#6d1730", "#2d2926", "#5a4a24"]

fn looks_of(critic: Critic) -> Looks {
  var rng = random.stream(critic.table_number, 1)
  hair = Hair.all[rng.below(Hair.all.size)]
  Looks {
    skin: skins[rng.below(skins.size)],
    hair_color: hair_colors[rng.below(hair_colors.size)],
    coat: coats[rng.below(coats.size)],
    hair,
    eyewear: Eyewear.all[rng.below(Eyewear.all.size)],
    has_mustache: hair is :bald | :quiff | :beret and rng.chance(0.5),
  }
}

// `frown` tilts the eyebrows in degrees, `doubt` raises one of them, `lids` is how far the eyes are
// closed, and `smile` bends the mouth.
data Expression { frown: Int, doubt: Int, lids: Int, smile: Int }

table expression_for(mood: Mood) -> Expression {
  :appalled    => Expression { frown: 24, doubt: 0, lids: 1, smile: -11 }
  :unimpressed => Expression { frown: 6, doubt: 3, lids: 5, smile: -5 }
  :grudging    => Expression { frown: 0, doubt: 5, lids: 4, smile: 0 }
  :charmed     => Expression { frown: -8, doubt: 1, lids: 3, smile: 6 }
  :smitten     => Expression { frown: -18, doubt: 0, lids: 0, smile: 12 }
}

pub view Portrait(critic: Critic, mood: Mood) {
  looks = looks_of(critic)

  <svg viewBox="0 0 100 100" role="img" aria-label="{critic.name}, looking {mood.name}">
    <HairBehind looks={looks}/>
    <path d="M10 102q2-19 28-22h24q26 3 28 22z" fill={looks.coat}/>
    <path d="M42 68h16v14H42z" fill={looks.skin}/>
    <path d="M37 80q13 7 26 0l5 10-18 14-18-14z" fill="#fffdf7"/>
    <ellipse cx="50" cy="52" rx="26" ry="5" fill={looks.skin}/>
    <ellipse cx="50" cy="50" rx="22" ry="27" fill={looks.skin}/>
    <HairInFront looks={looks}/>
    <Face looks={looks} expression={expression_for(mood)}/>
    match looks.eyewear {
      :bare => {}
      :monocle => <path class="frames" d="M67 48a7.5 7.5 0 1 0 0 .1q7 14 3 34"/>
      :spectacles => <path
        class="frames"
        d="M67 48a7.5 7.5 0 1 0 0 .1M48 48a7.5 7.5 0 1 0 0 .1q2-3 4 0"
      />
    }
  </svg>
}

view Face(looks: Looks, expression: Expression) {
  for side, x in [40.5, 59.5] key side {
    <ellipse cx={x} cy="48" rx="5" ry="4" fill="white"/>
    <circle cx={x - 1.2} cy="49" r="2.3" fill="#2a2019"/>
    <rect x={x - 5.5} y="43" width="11" height={expression.lids} fill={looks.skin}/>
    <path class="line" d="M{x - 5.0} {43 + max(expression.lids, 1)}h10"/>
  }
  <path class="brow" d="M34 39q6-3 12 0" transform="rotate({expression.frown} 40 39)"/>
  <path
    class="brow"
    d="M54 39q6-3 12 0"
    transform="translate(0 {-expression.doubt}) rotate({-expression.frown} 60 39)"
  />
  <path class="line" d="M50 48q-3 7-6 10q2 3 8 1"/>
  <path class="mouth" d="M42 {68 - expression.smile / 4}q8 {expression.smile} 16 0"/>
  if looks.has_mustache {
    <path
      d="M50 61q-7-2-11 2q-3 1-5-3q0 9 16 4q16 5 16-4q-2 4-5 3q-4-4-11-2z"
      fill={looks.hair_color}
    />
  }
}

view HairBehind(looks: Looks) {
  match looks.hair {
    :bun => <circle cx="50" cy="15" r="11" fill={looks.hair_color}/>
    :bob => <path d="M21 72q-7-55 29-55t29 55q-29 7-58 0z" fill={looks.hair_color}/>
    :bald | :beret => <ellipse cx="50" cy="43" rx="27" ry="11" fill={looks.hair_color}/>
    :quiff => {}
  }
}

view HairInFront(looks: Looks) {
  match looks.hair {
    :bald => {}
    :bun => <path d="M27 50q-4-30 23-30t23 30q-3-17-23-22q-20 5-23 22z" fill={looks.hair_color}/>
    :bob => <path d="M27 42q0-22 23-22t23 22l-5-10H32z" fill={looks.hair_color}/>
    :quiff => <path
      d="M28 48q-7-22 7-29q14-10 36-6q-1 5-3 8q9 8 4 27q-2-12-7-18q-16 3-30-1q-5 7-7 19z"
      fill={looks.hair_color}
    />
    :beret => <path
      d="M30 34q-14-4-7-12q10-10 29-9l1-5h3v5q24 4 20 15q-2 4-6 4q-20-6-40 2z"
      fill={looks.coat}
    />
  }
}
