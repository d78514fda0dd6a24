// One critic after another, alone or in a season, each of whom stays until they've finished.
import ./critic { Critic }
import ./menu { SavedDish, dish_for }
import ./plating { Plating }
import ./saved_copy { SavedCopy, Standing }
import ./saved_season { continues, has_all_of, settled }
import ./season { Season }
import ./sitting { Docket, Sitting }
import ./survey { survey }

// Wherever the menu is kept. Adding what's there already changes nothing.
pub port MenuBook {
  add(dish: SavedDish) keeps
  add_season(season: Season) keeps
}

// What the sitting at the table is part of. While it's `waiting` to hear of a saved season, the
// critic isn't shown, and can't be served.
pub type Seating = waiting | lone | in_season

// What catching up did to the sitting at the table. It `moved_on` if another tab had played
// further, and was `outserved` if that tab's plate took the place of this one's.
pub type News = unchanged | joined | moved_on | outserved

pub type Evening {
  pub readonly sitting: Sitting,
  pub readonly seating: Seating,
  // The latest season, which may have ended.
  pub readonly season: Season?,
  pub readonly saved_copy: SavedCopy,
}
  claim if @seating == :in_season {
    @season is some(season) and not season.is_ended and identical(@sitting, season.sitting())
  }
  claim if @seating == :waiting { @sitting.served.is_empty() and @season is none }
  // Until a sitting is over, its critic stays, and no plate is taken back. Only a season's sitting
  // can give way, and only to the one that's saved.
  claim every method {
    spec stays = identical(@sitting.critic, old @sitting.critic)
      and old @sitting.served.size <= @sitting.served.size
      and every i, plate in old @sitting.served { identical(@sitting.served[i], plate) }
    spec is_as_saved = @saved_copy is :sound(saved) and identical(@sitting, saved.sitting())
    if not old @sitting.is_over() { stays or (old @seating != :lone and is_as_saved) }
  }
  // A lone sitting's dish goes on the menu as it ends, once, and at no other time.
  claim every method {
    spec has_ended = old @seating == :lone and @sitting.is_over() and not old @sitting.is_over()
    MenuBook.add.calls.size == (if has_ended { 1 } else { 0 })
  }
  claim every method {
    every MenuBook.add(dish) returned _ { identical(some(dish), dish_for(@sitting)) }
  }
  // A season's dishes go on the menu only once it's saved, or once this tab has left it. Until then
  // another tab's plate could take the place of this one's.
  claim every method {
    every MenuBook.add_season(season) returned _ {
      identical(SavedCopy.sound(season), @saved_copy)
        or (@seating == :lone and old @season?.id == season.id)
    }
  }

// A critic who was invited stays, and any other gives way to a saved season.
pub fn Evening.new(critic: Critic, is_invited: Bool) -> Evening {
  claim identical(result.sitting.critic, critic) and result.sitting.served.is_empty()
  claim (result.seating == :lone) == is_invited

  seating: Seating = if is_invited { :lone } else { :waiting }
  Evening { sitting: Sitting(critic), seating, season: none, saved_copy: :unseen }
}

pub fn Evening.has_season_under_way(self) -> Bool {
  @season is some(season) and not season.is_ended
}

pub fn Evening.has_unsaved_season(self) -> Bool { @standing() == :unsaved }

// The season that belongs in the browser and on the menu, whether or not it's there yet.
pub fn Evening.season_to_keep(self) -> Season? {
  if @standing() == :spent { none } else { @season }
}

fn Evening.standing(self) -> Standing? { @saved_copy.standing_of(try @season) }

// Returns false if the critic has finished or is waiting, or if there's no sauce on the plate.
pub fn Evening.serve(edit self, plating: Plating, docket: Docket) -> Bool {
  claim result
    == (@seating != :waiting and not old @sitting.is_over() and survey(plating) is not none)
  claim @sitting.served.size == old @sitting.served.size + (if result { 1 } else { 0 })
  claim if result {
    identical(@sitting.served[@sitting.served.size - 1].plating, plating)
  }

  // A lone sitting never counts toward a season.
  claim @seating == old @seating
  claim if @seating == :lone { identical(@season, old @season) }

  if @seating == :waiting { return false }
  if @seating == :in_season and edit @season is some(season) {
    if not season.serve(plating, docket) { return false }
    @sitting = season.sitting()
  } else {
    if not @sitting.serve(plating, docket) { return false }
    if dish_for(@sitting) is some(dish) { MenuBook.add(dish) }
  }

  true
}

// Seats another lone critic. Returns false if the present one hasn't finished, or if there's a
// season under way.
pub fn Evening.seat(edit self, critic: Critic) -> Bool {
  claim result == (old @sitting.is_over() and not old @has_season_under_way())
  claim if result {
    identical(@sitting.critic, critic) and @sitting.served.is_empty()
  } else {
    identical(@sitting, old @sitting)
  }

  if not @sitting.is_over() or @has_season_under_way() { return false }
  @sitting = Sitting(critic)
  true
}

pub fn Evening.can_start_season(self) -> Bool {
  @seating != :waiting
    and not @has_season_under_way()
    and (@sitting.served.is_empty() or @sitting.is_over())
}

// The seated critic opens it, or the newcomer if that one has finished.
pub fn Evening.start_season(edit self, id: Str, newcomer: Critic) -> Bool {
  // There's one season at a time.
  claim if old @has_season_under_way() { not result }
  claim result == old @can_start_season()
  claim if not result { identical(self, old self) }
  claim if result {
    @seating == :in_season
      and @sitting.served.is_empty()
      and (@season is some(season) and season.sittings.size == 1)
  }

  if not @can_start_season() { return false }
  season = Season(id, if @sitting.is_over() { newcomer } else { @sitting.critic })
  @join(season)
  true
}

// Returns false unless this critic may come next in the season.
pub fn Evening.seat_in_season(edit self, critic: Critic) -> Bool {
  claim if result {
    identical(@sitting.critic, critic) and @sitting.served.is_empty()
  }

  var season = @season else return false
  if @seating != :in_season or not season.seat(critic) { return false }
  @join(season)
  true
}

// Returns false unless a lone sitting has finished, and there's a season to return to.
pub fn Evening.return_to_season(edit self) -> Bool {
  claim result == (old @seating == :lone and old @sitting.is_over() and old @has_season_under_way())
  claim identical(@season, old @season) and (if result { @seating == :in_season })

  season = @season else return false
  if @seating != :lone or not @sitting.is_over() or season.is_ended { return false }
  @join(season)
  true
}

// Ends the season that has this id, if it's under way. The critic stays, with the same plates.
pub fn Evening.end_season(edit self, id: Str) {
  claim identical(@sitting, old @sitting)
  claim if old @season?.id == id { not @has_season_under_way() } else { identical(self, old self) }

  if edit @season is some(season) and season.id == id and not season.is_ended {
    @seating = :lone
    season.end()
    MenuBook.add_season(season)
  }
}

// The browser has this season now, so its dishes can go on the menu.
pub fn Evening.mark_saved(edit self, season: Season) {
  claim MenuBook.add_season.calls.size == 1
  claim every MenuBook.add_season(added) returned _ { identical(added, season) }

  @saved_copy = :sound(season)
  MenuBook.add_season(season)
}

// Takes in what has just been found in the browser, which is none if it had no sound season. First
// the tab settles which season it goes on with, and then the table follows.
pub fn Evening.catch_up(edit self, found: Season?) -> News {
  claim identical(@season, settled(old @season, old @saved_copy.last_seen(), found))
  claim identical(
    @saved_copy.last_seen(),
    if found is none { old @saved_copy.last_seen() } else { found },
  )
  claim if result == :unchanged { identical(@sitting, old @sitting) }

  // A crash may have kept the saved season's dishes off the menu.
  claim if found is some(saved) {
    any MenuBook.add_season(added) returned _ { identical(added, saved) }
  }

  // Losing the saved copy neither ends a season nor brings one back. One that's under way goes on
  // as it was, and has to be saved again.
  claim if found is none { @has_season_under_way() == old @has_season_under_way() }
  claim if found is none and old @has_season_under_way() {
    identical(@season, old @season)
      and @seating == old @seating
      and result == :unchanged
      and @has_unsaved_season()
  }

  // A lone sitting is never interrupted, and a page that has just opened resumes the season.
  claim if old @seating == :lone { @seating == :lone and result == :unchanged }
  claim if old @seating == :waiting {
    @seating == (if found is some(saved) and not saved.is_ended { :in_season } else { :lone })
  }

  (mine, next) = (@season, settled(@season, @saved_copy.last_seen(), found))
  if found is some(saved) { @mark_saved(saved) } else { @saved_copy.lose() }
  @season = next

  if @seating == :lone { return :unchanged }
  match step_toward(next, mine) {
    :stay => :unchanged
    :leave_season => {
      @seating = :lone
      if mine is some(left) { MenuBook.add_season(left) }
      :unchanged
    }
    :take_up(season, news) => {
      @sitting = season.sitting()
      @seating = if season.is_ended { :lone } else { :in_season }
      news
    }
  }
}

// What catching up asks of the table. On leaving a season, its critic stays, and so do its dishes.
type Step = stay | leave_season | take_up(season: Season, news: News)

// The tab has settled on `next`. Its table was playing `mine`, or else was waiting.
fn step_toward(next: Season?, mine: Season?) -> Step {
  season = next else return :leave_season
  match mine {
    some(ours) if continues(ours, season) => if season.is_ended { :leave_season } else { :stay }
    some(ours) if continues(season, ours) => :take_up(season, :moved_on)
    some(ours) if ours.id == season.id => :take_up(season, :outserved)

    // The page has just opened, or another tab started a season at the same moment.
    _ if is_unplayed(mine) and not season.is_ended => :take_up(season, :joined)
    else => :leave_season
  }
}

fn is_unplayed(season: Season?) -> Bool { (season else return true).sittings[0].served.is_empty() }

fn Evening.join(edit self, take season: Season) {
  proved require not season.is_ended
  proved require @sitting.is_over() or identical(season.sitting(), @sitting)

  @sitting = season.sitting()
  @season = season
  @seating = :in_season
}
