// The state of the game, and everything that a player can do to it.
import random
import router
import ./rules/bench { Bench }
import ./rules/critic { Critic, TableNumber, last_table }
import ./rules/flick { Flick }
import ./rules/sauce { Sauce }
import ./rules/sitting { Sitting }

pub var sitting = Sitting(Critic(invited_table() else any_table()))
pub var bench = Bench(@sitting.critic.dream.dish)
pub var sauce = Sauce.beetroot

pub live can_fling = @bench.spoonfuls_left() > 0
pub live can_wipe = @bench != Bench(@bench.plating.dish)

// A link such as "?table=8" seats that table's critic.
fn invited_table() -> TableNumber? { TableNumber.of(try (try router.query("table")).to_int()) }

fn any_table() -> TableNumber { 1 + Random.below(last_table) }

pub fn choose(choice: Sauce) { @sauce = choice }

pub fn fling(flick: Flick) {
  var rng = random.new(Random.below(1_000_000_000))
  _ = @bench.fling(@sauce, flick, edit rng)
}

pub fn wipe() { @bench = Bench(@bench.plating.dish) }

task fly {
  run while not @bench.flying.is_empty()

  var last_frame = await Window.next_frame()
  loop {
    now = await Window.next_frame()

    // A hidden tab gets no frames, so a long gap counts as a short one.
    @bench.advance(min(now - last_frame, 100.0) / 1000.0)
    last_frame = now
  }
}
