// Getting a canvas ready, and painting the moving parts of the kitchen on it.
import browser
import math { tau }
import ../rules/bench { Bench }
import ../rules/flick { Flick }
import ../rules/landing { splash_of }
import ../rules/sauce { Sauce }
import ./air { paint_aim, paint_flight }
import ./camera { Camera }
import ./pen { Pen }
import ./splash { paint_splash, shades }
import ./spoon { Pose, paint_spoon }

// Wipes a canvas, gives it a pixel for each of the screen's, and returns a pen that works in
// millimeters.
pub fn fresh_pen(canvas: HTMLCanvasElement, camera: Camera) -> Pen? {
  density = min(window.device_pixel_ratio, 2.0)
  width = (F64(canvas.client_width) * density).round().to_int_clamped(1, 8192)
  height = (F64(canvas.client_height) * density).round().to_int_clamped(1, 8192)
  if canvas.width != width { canvas.width = width }
  if canvas.height != height { canvas.height = height }

  pen = try canvas.get_context("2d")
  pen.reset_transform()
  pen.clear_rect(0, 0, width, height)
  pen.scale(density, density)
  pen.translate(camera.origin.x, camera.origin.y)
  pen.scale(camera.scale, camera.scale)
  pen
}

// Paints all that moves, to go over a picture of the sauce that has settled.
pub fn paint_motion(pen: Pen, bench: Bench, sauce: Sauce, aim: Flick?) {
  paint_landings(pen, bench)
  if aim is some(flick) { paint_aim(pen, flick, shades(sauce).edge) }

  since_flick = bench.flying.last()?.seconds
  pose: Pose = if aim is not none {
    :drawn_back
  } else if since_flick is some(seconds) {
    :flicked(seconds)
  } else {
    :resting
  }

  is_loaded = bench.spoonfuls_left() > 0 and (since_flick is none or aim is not none)
  paint_spoon(pen, pose, if is_loaded { sauce } else { none })
  for strand in bench.flying { paint_flight(pen, strand) }
}

// Sauce lands around the food, so the food's outline is kept clear.
fn paint_landings(pen: Pen, bench: Bench) {
  pen.save()
  pen.begin_path()
  pen.rect(-2000, -2000, 4000, 4000)
  for morsel in bench.plating.dish.morsels() {
    pen.move_to(morsel.at.x + morsel.radius, morsel.at.y)
    pen.arc(morsel.at.x, morsel.at.y, morsel.radius, 0, tau)
  }

  pen.clip(fill_rule: :evenodd)
  for strand in bench.flying { paint_splash(pen, splash_of(strand)) }
  pen.restore()
}
