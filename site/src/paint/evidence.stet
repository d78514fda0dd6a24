// A served plate, with the critic's blue pencil showing what one remark is about.
import browser
import math { pi, tau }
import ../rules/aspect { Aspect }
import ../rules/dish { plate_radius }
import ../rules/grid { Island }
import ../rules/point { Point, path_length, point, polar }
import ../rules/sitting { Served }
import ../rules/sweep { Sweep }
import ./food { paint_food }
import ./kitchen { paint_plate }
import ./pen { Pen, circle, disc, haloed_outline, outline, trace_path }
import ./splash { paint_splash }

// No sauce is blue, so the pencil can't be taken for one.
const pencil = "#1450d2"

const half_bar = 7.0

// Sauce piles up against the food, so a line's direction is taken over this many millimeters.
const last_stretch = 10.0

pub fn paint_evidence(pen: Pen, plate: Served, aspect: Aspect?) {
  paint_plate(pen)

  // The hatching goes under everything else, so that it shows only where the plate is bare.
  if aspect == :space { hatch(pen) }
  for splash in plate.plating.splashes { paint_splash(pen, splash) }
  paint_food(pen, plate.plating.dish)

  match aspect else return {
    :balance => mark_balance(pen, plate.survey.center_of_weight)
    :space => {}
    :spots => for spot in plate.survey.spots { ring(pen, spot) }
    :sweep => if plate.survey.readings().sweep > 0 { mark_sweep(pen, plate.survey.longest_sweep) }
  }
}

fn hatch(pen: Pen) {
  pen.save()
  circle(pen, Point {}, plate_radius)
  pen.fill_style = "rgb(20 80 210 / 0.1)"
  pen.fill()
  pen.clip()
  for offset in -200..=200 by 8 {
    trace_path(pen, [point(F64(offset) - 140.0, 140.0), point(F64(offset) + 140.0, -140.0)])
    outline(pen, 0.6, "rgb(20 80 210 / 0.55)")
  }

  pen.restore()
}

fn mark_balance(pen: Pen, center_of_weight: Point) {
  pen.set_line_dash([3.0, 3.0])
  for axis in [point(plate_radius, 0.0), point(0.0, plate_radius)] {
    trace_path(pen, [axis * -1.0, axis])
    outline(pen, 0.6, pencil)
  }

  pen.set_line_dash(List<F64>())
  trace_path(pen, [Point {}, center_of_weight])
  haloed_outline(pen, 1.8, pencil)
  disc(pen, Point {}, 2.4, pencil)
  circle(pen, center_of_weight, 7.0)
  haloed_outline(pen, 1.5, pencil)
  disc(pen, center_of_weight, 4.6, "white")
  disc(pen, center_of_weight, 3.8, pencil)
}

fn ring(pen: Pen, spot: Island) {
  circle(pen, spot.center, (F64(spot.area) / pi).sqrt() + 3.5)
  haloed_outline(pen, 1.0, pencil)
}

fn mark_sweep(pen: Pen, sweep: Sweep) {
  for path in sweep.branches + bars_on(sweep) {
    trace_path(pen, path)
    haloed_outline(pen, 1.8, pencil)
  }
}

// A bar across each end that's clear of the sweep's other branches. A stub that never gets clear of
// a longer branch is just a thickening of it.
fn bars_on(sweep: Sweep) -> List<List<Point>> {
  limbs = sweep.branches.filter(branch => not sweep.branches.any(other => is_stub(branch, other)))
  var bars = List<List<Point>>()
  for i, limb in limbs {
    others = (limbs[..i] + limbs[i + 1..]).flat_map(other => copy other)
    for path in [limb, limb.reversed()] {
      if is_clear(path[0], others) { bars.push(bar_across_start(path)) }
    }
  }

  bars
}

fn is_stub(branch: [Point], other: [Point]) -> Bool {
  path_length(branch) < path_length(other) and not branch.any(at => is_clear(at, other))
}

fn is_clear(at: Point, path: [Point]) -> Bool { path.all(it => it.distance_to(at) > half_bar) }

fn bar_across_start(path: [Point]) -> List<Point> {
  start = path[0]
  inner = path.first_where(at => at.distance_to(start) >= last_stretch) else path[path.size - 1]
  across = polar((inner - start).angle() + tau / 4.0, half_bar)
  [start - across, start + across]
}
