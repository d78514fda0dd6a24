// The state of the game, and everything that a player can do to it.
import random
import router
import widgets/dialog
import widgets/toasts
import ./house
import ./rules/aspect { Aspect }
import ./rules/bench { Bench }
import ./rules/flick { Flick }
import ./rules/plating { spoonfuls_per_plate }
import ./rules/sauce { Sauce }
import ./rules/season { Season }
import ./rules/survey { survey }
import ./rules/verdict { SeasonVerdict, stars_for }
import ./sound

// Which plate is on the counter: the one in the making, one that has been served, or the one that
// the critic was dreaming of all along.
pub type Showing = bench | served(attempt: Size) | dream

pub live sitting = house.sitting
pub var bench = Bench(@sitting.critic.dream.dish)
pub var sauce = Sauce.beetroot
pub var has_flung = false
pub var showing = Showing.bench

// The remark whose measurement is drawn on a served plate.
pub var pointed_at: Aspect? = none

pub var is_menu_open = false
pub var verdict_on_show: SeasonVerdict? = none

// This changes only when sauce lands, so the plate isn't measured or painted again in every frame.
pub live landed = @bench.plating
pub live bench_readings = survey(@landed).map(found => found.readings())

pub live can_fling = not house.is_waiting and @showing == :bench and @bench.spoonfuls_left() > 0
pub live can_serve = @showing == :bench and @bench.flying.is_empty() and @bench_readings is not none
pub live can_wipe = @showing == :bench and @bench != Bench(@bench.plating.dish)

pub live has_missed_entirely =
  @showing == :bench and @landed.splashes.size == spoonfuls_per_plate and @bench_readings is none

// The critic's secret is shown only once they've finished, and until then there's a plate to make.
tested claim match @showing {
  :bench => not @sitting.is_over()
  :served(attempt) => attempt < @sitting.served.size
  :dream => @sitting.is_over()
}

// The perfect plate can be matched only on the dish that the critic ordered.
tested claim @bench.plating.dish == @sitting.critic.dream.dish

pub fn choose(choice: Sauce) { @sauce = choice }

pub fn fling(flick: Flick) {
  if not @can_fling { return }
  var rng = random.new(Random.below(1_000_000_000))
  if not @bench.fling(@sauce, flick, edit rng) { return }
  @has_flung = true
  sound.flick()
}

pub fn wipe() {
  if @can_wipe { @bench = Bench(@bench.plating.dish) }
}

pub fn serve() {
  // The review that opens is the one of the plate that was on show.
  claim before show(plate) {
    any house.serve(plating) returned true {
      plate is :served(attempt)
        and attempt < @sitting.served.size
        and identical(@sitting.served[attempt].plating, plating)
    }
  }

  if not @can_serve or not house.serve(@bench.plating) { return }
  wipe()
  show(:served(@sitting.served.size - 1))
  sound.bell()
  Window.focus("headline")
}

pub fn return_to_bench() {
  show(:bench)
  Window.focus("plate")

  // On a phone, the whole kitchen is in view only from the top of the page.
  Window.scroll("html", 0, 0)
}

// A review opens with the critic pointing at the largest fault.
pub fn show(plate: Showing) {
  @showing = plate
  @pointed_at = match plate {
    :served(attempt) => @sitting.served[attempt].review.complaints().first()?.aspect
    else => none
  }
}

pub fn toggle_pointing(aspect: Aspect) {
  @pointed_at = if @pointed_at == aspect { none } else { aspect }
}

pub fn seat_next_critic() {
  if not house.seat_next_critic() { return }
  @bench = Bench(@sitting.critic.dream.dish)
  welcome_critic()
}

pub fn start_season() {
  is_new_critic = @sitting.is_over()
  if not house.start_season() { return }
  if is_new_critic { @bench = Bench(@sitting.critic.dream.dish) }
  welcome_critic()
}

pub action ask_to_give_up() {
  skip if running

  season_id = house.season_at_table?.id else return
  is_sure = await dialog.confirm(
    "Give up the season?",
    detail: "There will be no verdict. Its dishes stay on the menu, and this critic stays too.",
    accept: "Give up",
    decline: "Keep cooking",
    is_destructive: true,
  )

  if not is_sure { return }
  house.give_up(season_id)
  Window.focus("plate")
}

// Brings the kitchen into step with what has just been found in the browser.
pub fn follow_saved_season(found: Season?) {
  (table, was_cooking) = (@sitting.critic.table_number, @has_sauce)
  news = house.take_in(found)
  if news == :unchanged { return }
  if news == :outserved or (news == :moved_on and was_cooking) {
    toasts.show("Another tab served first.", kind: :warning, duration: 10s)
  }

  // A plate in the making is kept, if this critic will take another.
  if @sitting.critic.table_number != table or @sitting.is_over() {
    @bench = Bench(@sitting.critic.dream.dish)
  }

  show_latest()
}

fn show_latest() {
  show(if @sitting.served.is_empty() { :bench } else { :served(@sitting.served.size - 1) })
}

fn welcome_critic() {
  close_menu()
  show_latest()
  if @showing == :bench { return_to_bench() } else { Window.focus("headline") }

  // An invitation is for one sitting, and a reload shouldn't bring that critic back.
  if router.query("table") is not none { router.replace("?") }
}

pub fn open_verdict(verdict: SeasonVerdict) {
  @verdict_on_show = verdict
  sound.fanfare(stars_for(verdict.total()))
}

pub fn leave_verdict() {
  if @verdict_on_show.take() is some(verdict) { house.close_season(verdict) }
  if not @is_menu_open { Window.focus("headline") }
}

pub fn open_menu() { @is_menu_open = true }

pub fn close_menu() { @is_menu_open = false }

live has_sauce = @bench.spoonfuls_left() < spoonfuls_per_plate

// Nothing of a lone sitting is saved until its best plate goes on the menu. From then until a dish
// is on disk, `storage.records` does the asking.
live has_unsaved_work = @has_sauce
  or house.has_unsaved_season
  or (house.season_at_table is none and not @sitting.served.is_empty() and not @sitting.is_over())

task ask_before_leaving {
  run while @has_unsaved_work

  await router.ask_before_leaving("Leave, and lose your plates?")
}

task fly {
  run while not @bench.flying.is_empty()

  var last_frame = await Window.next_frame()
  loop {
    now = await Window.next_frame()

    // A hidden tab gets no frames, so a long gap counts as a short one.
    advance(min(now - last_frame, 100.0) / 1000.0)
    last_frame = now
  }
}

fn advance(seconds: F64) {
  (touched_down, landed_count) = (@bench.touched_down(), @bench.plating.splashes.size)
  @bench.advance(seconds)
  if @bench.touched_down() > touched_down { sound.splat() }
  for splash in @bench.plating.splashes[landed_count..] { sound.drips(splash.strokes.size - 1) }
}
