// The swipe that the player is in the middle of, whether by a pointer or by the keys.
import ./game
import ./paint/camera { Camera }
import ./rules/flick { Flick, Swipe }
import ./rules/point { Point, point }

// The keys move a cursor this many millimeters at a time, and no further out than the limit.
const cursor_step = 10.0
const cursor_limit = 150.0

// Only whatever began a swipe can move it or end it.
type Holder = pointer(id: Int) | keys
data Grip { holder: Holder, swipe: Swipe }

var grip: Grip? = none
pub var cursor: Point? = none

pub live aim = @grip.map(held => held.swipe.flick())

pub fn press(event: PointerEvent) {
  if event.button != 0 or not game.can_fling { return }
  if @grip?.holder is some(:pointer(id)) and id != event.id { return }
  @cursor = none
  @grip = Grip { holder: :pointer(event.id), swipe: Swipe(place_of(event), event.time_stamp) }
}

pub fn drag(event: PointerEvent) {
  extend(:pointer(event.id), place_of(event), event.time_stamp)
}

pub fn release(event: PointerEvent) {
  drag(event)
  if let_go(:pointer(event.id)) is some(flick) { game.fling(flick) }
}

pub fn press_key(event: KeyEvent) {
  if not game.can_fling or event.ctrl or event.alt or event.meta { return }
  match event.key {
    "ArrowLeft" => move_cursor(-1.0, 0.0)
    "ArrowRight" => move_cursor(1.0, 0.0)
    "ArrowUp" => move_cursor(0.0, -1.0)
    "ArrowDown" => move_cursor(0.0, 1.0)
    " " | "Enter" => if not event.repeat { begin_or_fling(event.shift) }
    else => return
  }

  event.prevent_default()
}

pub fn cancel() {
  @grip = none
  @cursor = none
}

// The cursor first appears on the left of the plate, clear of the food.
live cursor_or_start = @cursor else point(-90.0, 0.0)

fn move_cursor(right: F64, down: F64) {
  to = @cursor_or_start + point(right, down) * cursor_step
  if to.length() > cursor_limit { return }
  @cursor = to
  extend(:keys, to, 0.0)
}

// Keys have no speed, so Shift says whether the flick is a hard one.
fn begin_or_fling(is_hard: Bool) {
  if @grip is none {
    @cursor = @cursor_or_start
    @grip = Grip { holder: :keys, swipe: Swipe(@cursor_or_start, 0.0) }
  } else if let_go(:keys) is some(flick) {
    game.fling(Flick { ..flick, snap: if is_hard { 0.8 } else { 0.0 } })
  }
}

fn extend(holder: Holder, to: Point, time: F64) {
  if edit @grip is some(held) and held.holder == holder { held.swipe.extend(to, time) }
}

fn let_go(holder: Holder) -> Flick? {
  if @grip?.holder != holder { return none }
  @grip.take().map(held => held.swipe.flick())
}

fn place_of(event: PointerEvent) -> Point {
  Camera.fitting(event.width, event.height).to_kitchen(point(event.x, event.y))
}

// A swipe doesn't outlive the plate that it was aimed at.
task cancel_on_changing_plates {
  restart on game.showing, game.is_menu_open

  cancel()
}

// A button that's let go in another window may never be reported.
task cancel_on_leaving {
  loop {
    await Window.wait_for(["blur"])
    cancel()
  }
}
