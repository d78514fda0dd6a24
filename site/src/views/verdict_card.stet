// The verdict on a season: its five plates, their sum, the stars, and where the marks went.
import widgets/dialog
import ../game
import ../rules/verdict { SeasonVerdict, most_stars, star_totals, stars_for }
import ./picture { Picture }

pub view VerdictCard(verdict: SeasonVerdict) {
  total = verdict.total()
  stars = stars_for(total)

  // Leaving may end the season, so a stray click outside doesn't count.
  <dialog.AlertDialog class="verdict dark" aria-label="The verdict" on.close={game.leave_verdict()}>
    <hgroup tabindex="-1" autofocus>
      <p>"The critics have conferred"</p>
      <h2>"The Verdict"</h2>
    </hgroup>
    <ol class="courses">
      for i, listing in verdict.listings key i {
        <li>
          <Picture listing={listing} pixels={320.0}/>
          <b>"{listing.score}"</b>
          <cite>{listing.critic}</cite>
          <small>{listing.plating.dish.title}</small>
        </li>
      }
    </ol>
    <p id="season-sum">
      "{verdict.listings.map(listing => "{listing.score}").join(" + ")} = "
      <strong>"{total}"</strong>
    </p>
    <div class="outcome">
      <section class="award">
        <Stars count={stars}/>
        <h3>{proclamation(stars)}</h3>
        if star_totals.get(stars) is some(next) {
          <p>"The {["first", "second", "third"][stars]} star is at {next}."</p>
        }
      </section>
      <Losses verdict={verdict}/>
    </div>
    <footer>
      <button class="leave" on.click={game.leave_verdict()}>"Leave the verdict"</button>
    </footer>
  </dialog.AlertDialog>
}

table proclamation(stars: Size) -> Str {
  0    => "No star. The guide was passing, and kept going."
  1    => "One star. Worth a stop, in an apron."
  2    => "Two stars. Worth a detour, and the dry cleaning."
  else => "Three stars. They agree on nothing but you."
}

pub view Stars(count: Size) {
  <span
    class="stars"
    role="img"
    aria-label={if count == 0 { "No star" } else { count.with_noun("star", "stars") }}
  >
    for i in 0..most_stars {
      <svg viewBox="0 0 24 24" class.earned={i < count}>
        <path d="M12 2l3 6.5 7 .9-5.1 4.9 1.3 7L12 17.9 5.8 21.3l1.3-7L2 9.4l7-.9z"/>
      </svg>
    }
  </span>
}

view Losses(verdict: SeasonVerdict) {
  <section class="losses">
    if verdict.losses.first() is some(largest) {
      <h3>"Marks lost"</h3>
      <ol>
        for loss in verdict.losses {
          <li>
            <span>"{loss.aspect.label} "</span>
            <b>"{loss.marks}"</b>
            <i style.width="{loss.marks * 100 / largest.marks}%"></i>
          </li>
        }
      </ol>
    } else {
      <p>"Not one mark was lost."</p>
    }
  </section>
}
