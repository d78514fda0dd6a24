// The chef's notes. Each aspect has a gauge, on which the readings that are known to be wrong are
// struck out.
import ../game
import ../rules/aspect { Aspect }
import ../rules/gauge { position, scale_of }
import ../rules/notes { hunch_about }
import ../rules/phrases { greeting }
import ../rules/sitting { plates_per_sitting }
import ../rules/taste { Liking }
import ./next_step { NextStep }

pub view Notebook() {
  critic = game.sitting.critic
  plates_left = plates_per_sitting - game.sitting.served.size

  if game.sitting.served.is_empty() {
    <h3>"“{greeting(critic.manner)}”"</h3>
    <p class="lead">
      "You have three plates to learn this critic's tastes. The waiter whispers that the mark for "
      <b id="obsession">{critic.taste.obsession().label.lower_ascii()}</b>
      " counts for most."
    </p>
  } else {
    <h3>"Your notes"</h3>
    <p class="lead">
      "{plates_left.with_noun("plate", "plates")} left, and the critic's tastes won't change. "
      "Keep each blue pointer clear of the red."
    </p>
  }

  <ul>
    for aspect in Aspect.all { <Gauge aspect={aspect} secret={none}/> }
  </ul>
}

pub view Secret() {
  <h3>"What the critic wanted"</h3>
  <p class="lead">"The green was worth full marks all along. The numbers are your plates."</p>
  <ul>
    for aspect in Aspect.all {
      <Gauge aspect={aspect} secret={game.sitting.critic.taste.get(aspect)}/>
    }
  </ul>
  <NextStep closing=""/>
}

view Gauge(aspect: Aspect, secret: Liking?) {
  hunch = hunch_about(game.sitting, aspect)
  now = game.bench_readings?.get(aspect)

  <li id="gauge-{aspect.name}">
    <span class="aspect">{aspect.label}</span>
    if secret is some(liking) {
      <span class="note">
        "{liking.low} to {aspect.amount(liking.high)}, for {liking.worth} marks"
      </span>
    } else {
      <span class="note">{hunch.describe(aspect)}</span>
    }
    <div class="track" aria-hidden="true">
      if secret is some(liking) {
        <Zone kind="wanted" from={position(aspect, liking.low)} to={position(aspect, liking.high)}/>
      } else {
        if hunch.over is some(over) {
          <Zone kind="wrong" from={0} to={position(aspect, over)}/>
        }
        if hunch.under is some(under) {
          <Zone kind="wrong" from={position(aspect, under)} to={100}/>
        }
      }
      <Pins aspect={aspect}/>
      if now is some(reading) {
        <i class="needle" style.left="{position(aspect, reading)}%"></i>
      }
    </div>
    <small>{scale_of(aspect).low_word}</small>
    <span class="now">
      if now is some(reading) { "Now {aspect.amount(reading)}" }
    </span>
    <small>{scale_of(aspect).high_word}</small>
  </li>
}

view Zone(kind: Literal, from: Int, to: Int) {
  <i class="zone {kind}" style.left="{from}%" style.width="{to - from}%"></i>
}

view Pins(aspect: Aspect) {
  for attempt, plate in game.sitting.served key attempt {
    mark = plate.review.marks.first_where(it => it.aspect == aspect) else continue
    <b
      class="pin"
      class.missed={mark.is_complaint()}
      style.left="{position(aspect, mark.reading)}%"
    >
      "{attempt + 1}"
    </b>
  }
}
