// How the season is going, or the offer of one. It's in the masthead, where it takes no room from a
// review.
import ../game
import ../house
import ../rules/season { Season, critics_per_season }
import ../saving

pub view SeasonBar() {
  <section class="season-bar" aria-label="The season">
    if house.season_at_table is some(season) {
      <Progress season={season}/>
    } else if house.has_season_under_way {
      <p class="aside">"Your season is waiting."</p>
    } else if not saving.is_loading {
      if saving.is_unreadable {
        <p class="aside" role="alert">"The saved season couldn't be read."</p>
      }
      if house.can_start_season {
        <button class="start" on.click={game.start_season()}>"Start a season"</button>
      }
    }
  </section>
}

view Progress(season: Season) {
  live scores = season.dishes().map(dish => dish.listing.score)

  <p id="progress">"Critic {season.sittings.size} of {critics_per_season}"</p>
  <ol aria-label="Best scores">
    for i in 0..critics_per_season {
      if @scores.get(i) is some(score) {
        <li class="finished">"{score}"</li>
      } else {
        <li class.seated={i + 1 == season.sittings.size} aria-hidden="true"></li>
      }
    }
  </ol>
  <p id="season-total">"Total " <b>"{season.total()}"</b></p>
  if not season.is_complete() {
    <button class="ghost give-up" on.click={game.ask_to_give_up()}>"Give up the season"</button>
  }
}
