// The restaurant's menu, with a picture of each dish.
import icons { Icon }
import widgets/dialog
import ../game
import ../menu/dishes
import ../menu/verdicts
import ../rules/menu { Listing }
import ../rules/verdict { SeasonVerdict, stars_for }
import ../sharing
import ./picture { Picture }
import ./verdict_card { Stars }

pub view MenuCard() {
  listings = dishes.listings

  <dialog.Dialog class="menu-card light" aria-label="The menu" on.close={game.close_menu()}>
    <button class="ghost icon close" aria-label="Close" on.click={game.close_menu()}>
      <Icon name={icons.x}/>
    </button>
    <hgroup>
      <p>"Chez Splat"</p>
      <h2>"The Menu"</h2>
    </hgroup>
    if verdicts.best is some(best) { <BestSeason verdict={best}/> }
    if verdicts.unreadable_count > 0 {
      <p class="aside">
        "{verdicts.unreadable_count.with_noun("saved verdict", "saved verdicts")} couldn't be read."
      </p>
    }
    if dishes.is_loading {
      <p class="aside">"Reading the saved dishes…"</p>
    } else if dishes.is_unavailable {
      <p class="aside">"This browser wouldn't open the saved dishes."</p>
    } else if listings.is_empty() and dishes.unreadable_count == 0 {
      <p class="aside">"Nothing yet. When a critic has finished, your best plate goes here."</p>
    }
    if dishes.unreadable_count > 0 {
      <p class="aside">
        "{dishes.unreadable_count.with_noun("saved dish", "saved dishes")} couldn't be read."
      </p>
    }
    <ul>
      for i, listing in listings key i { <Entry listing={listing} is_newest={i == 0}/> }
    </ul>
    if verdicts.at_table is some(verdict) {
      <footer>
        <button
          class="primary"
          on.click={
            game.close_menu()
            game.open_verdict(verdict)
          }
        >
          "The verdict"
        </button>
      </footer>
    } else if game.sitting.is_over() {
      <footer>
        <button class="primary" on.click={game.seat_next_critic()}>"Seat the next critic"</button>
      </footer>
    }
  </dialog.Dialog>
}

view BestSeason(verdict: SeasonVerdict) {
  <p class="best-season">
    <span>"Best season " <b>"{verdict.total()}"</b></span>
    <Stars count={stars_for(verdict.total())}/>
    <button class="link" on.click={game.open_verdict(verdict)}>"Reopen its verdict"</button>
  </p>
}

view Entry(listing: Listing, is_newest: Bool) {
  <li class.newest={is_newest}>
    <Picture listing={listing} pixels={if is_newest { 620.0 } else { 240.0 }}/>
    <div>
      if is_newest { <small class="ribbon">"Chef's latest"</small> }
      <h3><span class="dish">{listing.plating.dish.title}</span><b>"{listing.score}"</b></h3>
      <p class="garnish">{listing.garnish()}</p>
      <blockquote>"“{listing.quote}” " <cite>{listing.critic}</cite></blockquote>
      <div class="row share">
        <button class="link" on.click={sharing.save_postcard(listing)}>
          <Icon name={icons.image_down}/>"Save a picture"
        </button>
        <button class="link" on.click={sharing.copy_dare(listing)}>
          <Icon name={icons.link}/>"Dare a friend"
        </button>
      </div>
    </div>
  </li>
}
