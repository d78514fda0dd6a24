// Keeping the season in the browser, where it outlasts a crash and every tab shares it.
import browser
import notices
import storage
import tab
import widgets/toasts
import ./game
import ./house
import ./rules/saved_season { season_from, text_of }
import ./rules/season { Season }

const key = "season"
const warning = "Your changes couldn't be saved on this device."

pub var is_loading = true
pub var is_unreadable = false
var has_failed = false

live other_tabs = storage.watch(key, on.outside_change: synchronize())

// This runs as the page opens, too. A tab that's been asleep may have missed another's saves.
task follow_changes {
  restart on house.season_to_keep, house.sitting, tab.visible

  synchronize()
}

action synchronize() {
  queue if running

  // Refreshing may find that the saved season is lost, and has to be saved again.
  if not house.has_unsaved_season { _ = await refresh() }
  if house.has_unsaved_season { await take_turn_to_save() }
  @is_loading = false
  if not house.has_unsaved_season { @has_failed = false }
}

// Tabs take turns, so that none saves between another's reading and its writing. A browser has
// locks only for a page that's on https or localhost.
pub fn take_turn_to_save() {
  if navigator.supports("locks") {
    _ = await navigator.locks.request(key, _ => await save()) catch _ { @has_failed = true }
  } else {
    await save()
  }
}

fn save() {
  // It writes only what it has just squared with the saved season.
  claim before write(_) { refresh() returned :fresh }
  claim never uses Storage.set except [Storage.set_file]

  freshness = await refresh()
  if not house.has_unsaved_season { return }
  @has_failed = freshness == :stale or not await write(house.season_to_keep else return)
}

fn write(season: Season) -> Bool {
  if not await Storage.set_file(key, File([text_of(season)], "season.json")) { return false }
  house.mark_saved(season)
  @is_unreadable = false
  true
}

// A tab is left `stale` if the browser wouldn't say what's saved.
type Freshness = fresh | stale

// Reads the saved season, and has the game follow it.
fn refresh() -> Freshness {
  answer = await read_season()

  // A page that has just opened can't wait for ever, so it takes a refusal as it would damage.
  if answer is not :refused or house.is_waiting {
    @is_unreadable = answer is :damaged | :refused
    game.follow_saved_season(if answer is :sound(season) { season } else { none })
  }

  if answer is :refused { :stale } else { :fresh }
}

// What the browser says when it's asked for the season.
type Answer = sound(Season) | missing | damaged | refused

fn read_season() -> Answer {
  file = match await Storage.get_file(key) {
    :found(found) => found
    :missing => return :missing
    :failed(_) => return :refused
  }

  // A read that fails isn't damage, if this tab has read the season before.
  bytes = await Files.read_bytes(file) else {
    return if house.saved_copy is :unseen { :damaged } else { :refused }
  }

  :sound(season_in(bytes.utf8_lossy()) else return :damaged)
}

// It's usually what this tab saved last, which needn't be played through again.
fn season_in(text: Str) -> Season? {
  if house.saved_copy.last_seen() is some(known) and text_of(known) == text {
    known
  } else {
    season_from(text)
  }
}

// `storage.records` gives the same warning for a dish, and once is enough.
task warn {
  run while @has_failed and notices.all.all(notice => notice.text != warning)
  restart on house.season_to_keep

  while await toasts.show_with_button(warning, "Try again", kind: :error, duration: 0s) {
    synchronize()
  }
}
