// What a tab knows of the browser's copy of the season, and where that leaves its own.
import ./saved_season { continues }
import ./season { Season }

// It's `unseen` until this tab has found a sound season there, or saved one. It's `lost` if that
// has since been removed or damaged.
pub type SavedCopy = unseen | sound(Season) | lost(last_seen: Season)

// A season that was saved as ended, and then lost, is `spent`. It isn't saved again or listed on
// the menu, and is remembered only so that it stays ended.
pub type Standing = saved | unsaved | spent

// The season as this tab last found it in the browser, or saved it there.
pub fn SavedCopy.last_seen(self) -> read Season? {
  match self {
    :unseen => none
    :sound(season) | :lost(season) => season
  }
}

// The browser turned out to have no sound season.
pub fn SavedCopy.lose(edit self) {
  if self is :sound(season) { self = :lost(season) }
}

pub fn SavedCopy.standing_of(self, mine: Season) -> Standing {
  match self {
    :sound(seen) if is_up_to_date(seen, mine) => :saved
    :lost(seen) if is_up_to_date(seen, mine) and mine.is_ended => :spent
    else => :unsaved
  }
}

fn is_up_to_date(seen: Season, mine: Season) -> Bool {
  continues(seen, mine) and seen.is_ended == mine.is_ended
}
