// What happens above the plate: the aim, and the sauce in flight.
import browser
import ../rules/flick { Flick }
import ../rules/landing { strokes_of }
import ../rules/plating { Splash }
import ../rules/point { Point, point, polar }
import ../rules/strand { Bead, Strand }
import ./pen { Pen, circle, disc, haloed_outline, trace_path }
import ./splash { paint_layer, paint_splash }

// Height is shown by lifting the strand up the screen, away from its shadow.
pub fn paint_flight(pen: Pen, strand: Strand) {
  shadow = strokes_of(airborne(strand, point(0.06, 0.0)))
  paint_layer(pen, shadow, "rgb(30 15 5 / 0.16)", dab => dab)
  strokes = strokes_of(airborne(strand, point(0.0, -0.36)))
  paint_splash(pen, Splash { sauce: strand.sauce, strokes })
}

// Sauce is a ball in the spoon and a film on the plate, so it looks larger as the flight goes on.
fn airborne(strand: Strand, lift: Point) -> List<Bead> {
  flatness = min(0.18 + strand.seconds, 0.7)
  strand.beads.filter(bead => not strand.is_down(bead)).map(bead => Bead {
    ..bead,
    at: bead.at + lift * strand.height(bead),
    area: bead.area * flatness,
  })
}

// A dotted arrow along the curve that a flick is aimed at.
pub fn paint_aim(pen: Pen, flick: Flick, color: Str) {
  (start, tip) = (flick.aim(0.0), flick.aim(1.0))
  disc(pen, start, 5.2, "rgb(255 255 255 / 0.85)")
  disc(pen, start, 4.2, color)
  if flick.guides.all(guide => guide.distance_to(start) < 6.0) { return }

  pen.set_line_dash([0.1, 5.5])
  trace_path(pen, List.filled_by(41, i => flick.aim(F64(i) / 40.0)))
  haloed_outline(pen, 2.2, color)
  pen.set_line_dash(List<F64>())

  heading = (tip - flick.aim(0.95)).angle()
  trace_path(pen, [tip - polar(heading - 0.55, 8.0), tip, tip - polar(heading + 0.55, 8.0)])
  haloed_outline(pen, 2.2, color)
}

// Where the keyboard is aiming.
pub fn paint_cursor(pen: Pen, at: Point) {
  circle(pen, at, 8.0)
  haloed_outline(pen, 1.4, "#2a2019")
}
