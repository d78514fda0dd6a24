// The chef's side of the kitchen: the pots of sauce, and what can be done with the plate.
import icons { Icon }
import ../game
import ../paint/splash { shades }
import ../rules/aspect { Aspect, Readings }
import ../rules/plating { spoonfuls_per_plate }
import ../rules/sauce { Sauce }

pub view Station() {
  <div class="station">
    match game.showing {
      :bench => <Tools/>
      :served(attempt) => <Legend readings={game.sitting.served[attempt].survey.readings()}/>
      :dream => <p class="caption">"The plate that {game.sitting.critic.name} was dreaming of."</p>
    }
  </div>
}

view Legend(readings: Readings) {
  <p class="caption">
    if game.pointed_at is some(aspect) {
      <b id="legend">"{pencil_marks(aspect)}: {aspect.amount(readings.get(aspect))}."</b>
    }
    <small>"Choose any remark in the review to see what was measured."</small>
  </p>
}

table pencil_marks(aspect: Aspect) -> Str {
  :balance => "From the middle of the plate to the sauce's center of weight"
  :space   => "The bare plate, hatched in blue"
  :spots   => "Every small drop that lies alone, ringed in blue"
  :sweep   => "The longest unbroken strand, traced in blue"
}

// On a small screen the notes are out of sight, so their readings are repeated here.
view LiveReadings() {
  <dl class="readings">
    for aspect in Aspect.all {
      <div>
        <dt>{aspect.label}</dt>
        <dd>{game.bench_readings.map(readings => aspect.amount(readings.get(aspect))) else "–"}</dd>
      </div>
    }
  </dl>
}

view Tools() {
  <LiveReadings/>
  <div class="pots" role="group" aria-label="Sauce">
    for sauce in Sauce.all { <Pot sauce={sauce}/> }
  </div>
  <div class="actions">
    <Spoonfuls left={game.bench.spoonfuls_left()}/>
    <button disabled={not game.can_wipe} on.click={game.wipe()}>
      <Icon name={icons.eraser}/>"Wipe"
    </button>
    <button class="serve" disabled={not game.can_serve} on.click={game.serve()}>
      <Icon name={icons.concierge_bell}/>"Serve"
    </button>
  </div>
}

view Pot(sauce: Sauce) {
  colors = shades(sauce)

  <button
    class="plain pot"
    aria-label={sauce.name_on_menu}
    aria-pressed={game.sauce == sauce}
    on.click={game.choose(sauce)}
  >
    <svg viewBox="0 0 40 40" aria-hidden="true">
      <circle cx="20" cy="20" r="20" fill="#b9713f"/>
      <circle cx="20" cy="20" r="18.6" fill="#f0c9a0"/>
      <circle cx="20" cy="20" r="16.6" fill={colors.edge}/>
      <circle cx="20.6" cy="20.8" r="15" fill={colors.body}/>
      <circle cx="19.5" cy="19.5" r="9.5" fill={colors.glow}/>
      <path d="M10 18a11 11 0 0 1 7-8" class="glint"/>
    </svg>
    <span>{sauce.name}</span>
    <small>{sauce.nature}</small>
  </button>
}

view Spoonfuls(left: Int) {
  <p class="spoonfuls">
    <span class="pips" aria-hidden="true">
      for i in 0..spoonfuls_per_plate { <i class.spent={i >= left}></i> }
    </span>
    <span id="spoonfuls">"{left.with_noun("spoonful", "spoonfuls")} left"</span>
  </p>
}
