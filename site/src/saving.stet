// Keeping the season in the browser, where it outlasts a crash and every tab shares it.
import browser
import notices
import storage
import tab
import widgets/toasts
import ./game
import ./house
import ./rules/saved_season { season_from, text_of }
import ./rules/season { Season }

const key = "season"
const warning = "Your changes couldn't be saved on this device."

pub var is_loading = true
pub var is_unreadable = false
var has_failed = false

live other_tabs = storage.watch(key, on.outside_change: synchronize())

// This runs as the page opens, too. A tab that's been asleep may have missed another's saves.
task follow_changes {
  restart on house.latest_season, house.sitting, tab.visible

  synchronize()
}

action synchronize() {
  queue if running

  // Catching up may find that the saved season is lost, and has to be saved again.
  if not house.has_unsaved_season { _ = await catch_up() }
  if house.has_unsaved_season { await take_turn_to_save() }
  @is_loading = false
  if not house.has_unsaved_season { @has_failed = false }
}

// Tabs take turns, so that none saves between another's reading and its writing. A browser has
// locks only for a page that's on https or localhost.
pub fn take_turn_to_save() {
  if navigator.supports("locks") {
    _ = await navigator.locks.request(key, _ => await save()) catch _ { @has_failed = true }
  } else {
    await save()
  }
}

fn save() {
  // It writes only what it has just squared with the saved season.
  claim before write(_) { catch_up() returned true }
  claim never uses Storage.set except [Storage.set_file]

  is_caught_up = await catch_up()
  if not house.has_unsaved_season { return }
  @has_failed = not is_caught_up or not await write(house.latest_season else return)
}

fn write(season: Season) -> Bool {
  if not await Storage.set_file(key, File([text_of(season)], "season.json")) { return false }
  house.mark_saved(season)
  @is_unreadable = false
  true
}

// Returns false if the browser wouldn't say what's saved.
fn catch_up() -> Bool {
  match await Storage.get_file(key) {
    :found(file) => {
      // A read that fails isn't damage, if this tab has read the season before.
      bytes = await Files.read_bytes(file)
      if bytes is none and house.saved_season is not none { return false }
      found = season_in((bytes else []).utf8_lossy())
      @is_unreadable = found is none
      game.catch_up(found)
    }
    :missing => {
      @is_unreadable = false
      game.catch_up(none)
    }
    :failed(_) => {
      if house.is_waiting {
        @is_unreadable = true
        game.catch_up(none)
      }

      return false
    }
  }

  true
}

// It's usually what this tab saved last, which needn't be played through again.
fn season_in(text: Str) -> Season? {
  if house.saved_season is some(known) and text_of(known) == text {
    known
  } else {
    season_from(text)
  }
}

// `storage.records` gives the same warning for a dish, and once is enough.
task warn {
  run while @has_failed and notices.all.all(notice => notice.text != warning)
  restart on house.latest_season

  while await toasts.show_with_button(warning, "Try again", kind: :error, duration: 0s) {
    synchronize()
  }
}
