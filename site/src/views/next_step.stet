// What the player can do after a review.
import ../game
import ../menu/verdicts

pub view NextStep(closing: Str) {
  <footer>
    if not closing.is_empty() { <p class="closing">"“{closing}”"</p> }
    if game.sitting.is_over() and game.sitting.best() is some(best) {
      <p id="outcome">"Plate {best + 1} goes on the menu."</p>
      <div class="row">
        if verdicts.at_table is some(verdict) {
          <button class="primary" on.click={game.open_verdict(verdict)}>"The verdict"</button>
        } else {
          <button on.click={game.seat_next_critic()}>"Next critic"</button>
        }
        <button class.primary={verdicts.at_table is none} on.click={game.open_menu()}>
          "See the menu"
        </button>
      </div>
    } else {
      <button class="primary" on.click={game.return_to_bench()}>"Plate it again"</button>
    }
  </footer>
}
