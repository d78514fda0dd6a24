// Sauce that has landed, with a wet shine.
import browser
import math { tau }
import ../rules/plating { Dab, Plating, Splash, Stroke }
import ../rules/point { Point, point, polar }
import ../rules/sauce { Sauce }
import ./food { paint_food }
import ./kitchen { paint_plate }
import ./pen { Pen }

pub data Shades { edge: Literal, body: Literal, glow: Literal }

pub table shades(sauce: Sauce) -> Shades {
  :beetroot => Shades { edge: "#6e0a3a", body: "#961450", glow: "#b32464" }
  :saffron  => Shades { edge: "#d98c0c", body: "#f2b023", glow: "#fac648" }
  :balsamic => Shades { edge: "#1d0b07", body: "#35160d", glow: "#522414" }
  :chili    => Shades { edge: "#ab2109", body: "#dc3c14", glow: "#f05c26" }
  :basil    => Shades { edge: "#3a6b12", body: "#5c961f", glow: "#83b632" }
}

pub fn paint_plating(pen: Pen, plating: Plating) {
  paint_plate(pen)
  for splash in plating.splashes { paint_splash(pen, splash) }
  paint_food(pen, plating.dish)
}

// The second layer is the sauce's true outline. The first is its shadow, and the rest are thinner
// copies, moved toward the light.
pub fn paint_splash(pen: Pen, splash: Splash) {
  colors = shades(splash.sauce)
  paint_layer(pen, splash.strokes, "rgb(40 15 5 / 0.18)", dab => shifted(dab, 0.6, 1.0))
  paint_layer(pen, splash.strokes, colors.edge, dab => dab)
  paint_layer(pen, splash.strokes, colors.body, dab => lit(dab, 0.08, 0.86))
  paint_layer(pen, splash.strokes, colors.glow, dab => lit(dab, 0.2, 0.55))
  paint_layer(pen, splash.strokes, "rgb(255 255 255 / 0.6)", dab => glint(dab))
}

fn lit(dab: Dab, lean: F64, shrink: F64) -> Dab { shifted(dab, -lean * dab.radius, shrink) }

fn glint(dab: Dab) -> Dab { lit(dab, 0.44, min(0.2, 0.09 + 0.3 / dab.radius)) }

fn shifted(dab: Dab, by: F64, shrink: F64) -> Dab {
  Dab { at: dab.at + point(by * 0.8, by), radius: max(dab.radius * shrink, 0.05) }
}

// All the shapes go in one path, so that a see-through color is even where they overlap.
pub fn paint_layer(pen: Pen, strokes: [Stroke], color: Str, reshape: fn(Dab) -> Dab) {
  pen.begin_path()
  for stroke in strokes {
    dabs = stroke.dabs.map(reshape)
    for i, dab in dabs {
      pen.move_to(dab.at.x + dab.radius, dab.at.y)
      pen.arc(dab.at.x, dab.at.y, dab.radius, 0, tau)
      if i > 0 { add_band(pen, dabs[i - 1], dab) }
    }
  }

  pen.fill_style = color
  pen.fill()
}

// This goes clockwise, as the discs do. The other way, it would cut holes where it met them.
fn add_band(pen: Pen, from: Dab, to: Dab) {
  side = polar((to.at - from.at).angle() - tau / 4.0, 1.0)
  start = from.at + side * from.radius
  pen.move_to(start.x, start.y)
  for corner in [to.at + side * to.radius, to.at - side * to.radius, from.at - side * from.radius] {
    pen.line_to(corner.x, corner.y)
  }
}
