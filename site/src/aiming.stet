// The swipe that the player is in the middle of.
import ./game
import ./paint/camera { Camera }
import ./rules/flick { Swipe }
import ./rules/point { Point, point }

// Only the pointer that began a swipe can move it or end it.
data Grip { pointer: Int, swipe: Swipe }

var grip: Grip? = none

pub live aim = @grip.map(held => held.swipe.flick())

pub fn press(event: PointerEvent) {
  if event.button != 0 or not game.can_fling { return }
  if @grip is some(held) and held.pointer != event.id { return }
  @grip = Grip { pointer: event.id, swipe: Swipe(place_of(event), event.time_stamp) }
}

pub fn drag(event: PointerEvent) {
  if edit @grip is some(held) and held.pointer == event.id {
    held.swipe.extend(place_of(event), event.time_stamp)
  }
}

pub fn release(event: PointerEvent) {
  if @grip?.pointer != event.id { return }
  drag(event)
  if @grip.take() is some(held) { game.fling(held.swipe.flick()) }
}

pub fn cancel() { @grip = none }

fn place_of(event: PointerEvent) -> Point {
  Camera.fitting(event.width, event.height).to_kitchen(point(event.x, event.y))
}

// A button that's let go in another window may never be reported.
task cancel_on_leaving {
  loop {
    await Window.wait_for(["blur"])
    cancel()
  }
}
