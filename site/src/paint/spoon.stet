// The chef's hand and spoon, at the near side of the kitchen.
import browser
import math { tau }
import ../rules/point { point }
import ../rules/sauce { Sauce }
import ../rules/strand { spoon_position }
import ./pen { Pen, add_stops, disc, outline, oval, trace_path, with_shadow }
import ./splash { shades }

// The arm turns about this point, which is measured from the spoon's bowl.
const elbow = point(150.0, 0.0)

pub type Pose = resting | drawn_back | flicked(seconds_ago: F64)

// How far the arm has turned toward the plate, in radians.
fn swing(pose: Pose) -> F64 {
  match pose {
    :resting => 0.0
    :drawn_back => -0.08
    :flicked(seconds) => 0.42 * (seconds * 15.0).sin() * (seconds * -6.5).exp()
  }
}

pub fn paint_spoon(pen: Pen, pose: Pose, load: Sauce?) {
  pen.save()
  pen.translate(spoon_position.x, spoon_position.y)
  pen.rotate(0.2)
  pen.translate(elbow.x, elbow.y)
  pen.rotate(swing(pose))
  pen.translate(-elbow.x, -elbow.y)
  paint_steel(pen)
  if load is some(sauce) { paint_load(pen, sauce) }
  paint_arm(pen)
  pen.restore()
}

fn paint_steel(pen: Pen) {
  steel = pen.create_linear_gradient(0, -13, 0, 13)
  add_stops(steel, ["#ffffff", "#d5dade", "#f1f3f4", "#a3abb1", "#6d757c"])
  pen.begin_path()
  pen.ellipse(0, 0, 19, 13, 0, 0, tau)
  pen.move_to(16, -2.5)
  for corner in [point(36.0, -1.6), point(90.0, -4.5), point(90.0, 4.5), point(36.0, 1.6)] {
    pen.line_to(corner.x, corner.y)
  }

  pen.line_to(16, 2.5)
  pen.fill_style = steel
  with_shadow(pen, 7.0, "rgb(0 0 0 / 0.6)", () => pen.fill())
  oval(pen, point(0.0, 0.0), 17.0, 11.2, 0.0, "#9aa3aa")
  oval(pen, point(0.8, 1.2), 15.2, 9.4, 0.0, "#dde2e5")
}

fn paint_load(pen: Pen, sauce: Sauce) {
  colors = shades(sauce)
  oval(pen, point(-0.5, 0.0), 15.5, 10.2, 0.0, colors.edge)
  oval(pen, point(-1.0, -0.6), 14.0, 8.8, 0.0, colors.body)
  oval(pen, point(-2.5, -1.8), 9.5, 5.6, 0.0, colors.glow)
  oval(pen, point(-7.0, -4.4), 3.6, 1.2, -0.35, "rgb(255 255 255 / 0.7)")
}

fn paint_arm(pen: Pen) {
  with_shadow(pen, 7.0, "rgb(0 0 0 / 0.6)", () => {
    oval(pen, point(92.0, 1.0), 23.0, 15.5, 0.05, "#c98d63")
  })

  for finger in 0..4 {
    x = 72.0 + 8.0 * F64(finger)
    trace_path(pen, [point(x + 3.0, 0.0), point(x, -12.5 + (F64(finger) - 1.6).powi(2) * 0.7)])
    outline(pen, 8.6, "#a86e48")
    outline(pen, 7.4, "#d49a6f")
  }

  trace_path(pen, [point(96.0, 6.0), point(79.0, 4.5), point(65.0, 0.5)])
  outline(pen, 10.6, "#a86e48")
  outline(pen, 9.4, "#dca57b")
  oval(pen, point(65.0, 0.5), 3.4, 2.7, 0.25, "#f1cfb5")

  pen.fill_style = "#e4dfd4"
  pen.fill_rect(122, -18, 600, 40)
  pen.begin_path()
  pen.round_rect(104, -18, 26, 40, 4)
  pen.fill_style = "#fbf8f1"
  with_shadow(pen, 3.0, "rgb(0 0 0 / 0.4)", () => pen.fill())
  disc(pen, point(117.0, -9.0), 2.2, "#2b2622")
}
