// The food. Each piece is drawn in a circle of radius 1, and then scaled to fit its outline.
import browser
import math { tau }
import random { Rng }
import ../rules/dish { Dish }
import ../rules/point { Point, point, polar }
import ./pen { Pen, circle, disc, dome, outline, oval, trace_path, with_shadow }

const middle = Point {}

pub fn paint_food(pen: Pen, dish: Dish) {
  for i, morsel in dish.morsels() {
    var rng = random.new(i)
    with_shadow(pen, 2.0 + morsel.radius / 9.0, "rgb(50 25 5 / 0.5)", () => {
      disc(pen, morsel.at, morsel.radius - 0.4, "#b99a62")
    })

    pen.save()
    pen.translate(morsel.at.x, morsel.at.y)
    pen.scale(morsel.radius, morsel.radius)
    match morsel.food {
      :scallop => scallop(pen, edit rng)
      :beef => beef(pen, edit rng)
      :potato => potato(pen, edit rng)
      :raviolo => raviolo(pen, edit rng)
      :burrata => burrata(pen, edit rng)
      :tomato => tomato(pen, edit rng)
      :radish => radish(pen)
      :maki => maki(pen, edit rng)
    }

    pen.restore()
  }
}

fn scallop(pen: Pen, edit rng: Rng) {
  dome(pen, middle, 1.0, ["#fff6e2", "#fbeed3", "#e6cfa4"])
  dome(pen, point(-0.03, -0.04), 0.84, ["#e9b25c", "#d38f38", "#a85a1c", "#edcf98"])
  sprinkle(pen, 60, 0.72, 0.07, "rgb(122 56 12 / 0.25)", edit rng)
  sprinkle(pen, 22, 0.65, 0.035, "rgb(255 238 190 / 0.55)", edit rng)
  sprig(pen, 3, 0.42, edit rng)
}

fn beef(pen: Pen, edit rng: Rng) {
  dome(pen, middle, 1.0, ["#96552f", "#7a3e20", "#5c2b15", "#35170b"])
  sprinkle(pen, 120, 0.9, 0.06, "rgb(40 14 4 / 0.22)", edit rng)
  for offset in [-0.54, -0.18, 0.18, 0.54] {
    reach = polar(-0.7, (0.72 - offset * offset).sqrt())
    across = polar(-0.7 + tau / 4.0, offset)
    trace_path(pen, [across - reach, across + reach])
    outline(pen, 0.11, "rgb(28 10 3 / 0.6)")
  }

  sprinkle(pen, 26, 0.8, 0.02, "rgb(255 248 235 / 0.85)", edit rng)
  dome(pen, point(0.05, 0.0), 0.27, ["#fff6c4", "#f7e394", "#d9b755"])
  sprig(pen, 3, 0.3, edit rng)
}

fn potato(pen: Pen, edit rng: Rng) {
  dome(pen, middle, 1.0, ["#fbe08a", "#eebc55", "#d18f2e", "#a2631c"])
  sprinkle(pen, 18, 0.8, 0.1, "rgb(140 74 14 / 0.25)", edit rng)
  sprinkle(pen, 9, 0.7, 0.08, "#4f7a2a", edit rng)
}

fn raviolo(pen: Pen, edit rng: Rng) {
  dome(pen, middle, 1.0, ["#fbe7a4", "#f5d986", "#e6c064"])
  for crimp in 0..30 {
    angle = tau * F64(crimp) / 30.0
    trace_path(pen, [polar(angle, 0.77), polar(angle, 0.96)])
    outline(pen, 0.045, "rgb(170 120 35 / 0.35)")
  }

  disc(pen, point(0.04, 0.06), 0.66, "rgb(160 110 30 / 0.3)")
  dome(pen, middle, 0.65, ["#fff4c6", "#f8e094", "#e4ba5c"])
  sprinkle(pen, 16, 0.6, 0.022, "#4a3418", edit rng)
  sprig(pen, 2, 0.5, edit rng)
}

fn burrata(pen: Pen, edit rng: Rng) {
  dome(pen, middle, 1.0, ["#ffffff", "#fffdf4", "#f6efdb", "#dccfad"])
  for fold in 0..9 {
    angle = tau * (F64(fold) + 0.6 * rng.float()) / 9.0
    (bend, end) = (polar(angle, 0.45), polar(angle + 0.35, 0.6 + 0.25 * rng.float()))
    trace_path(pen, [middle])
    pen.quadratic_curve_to(bend.x, bend.y, end.x, end.y)
    outline(pen, 0.04, "rgb(170 150 100 / 0.2)")
  }

  sprinkle(pen, 30, 0.75, 0.016, "#3c2f22", edit rng)
  sprig(pen, 3, 0.48, edit rng)
}

fn tomato(pen: Pen, edit rng: Rng) {
  dome(pen, middle, 1.0, ["#ff8660", "#e9422a", "#c3261a", "#8e1610"])
  oval(pen, point(-0.45, -0.48), 0.24, 0.11, -0.8, "rgb(255 255 255 / 0.7)")
  sprig(pen, 5, 0.42, edit rng)
}

fn radish(pen: Pen) {
  disc(pen, middle, 1.0, "#d1356b")
  dome(pen, middle, 0.87, ["#ffffff", "#fff5f5", "#f9d9e2"])
  for ray in 0..12 {
    angle = tau * F64(ray) / 12.0
    trace_path(pen, [polar(angle, 0.2), polar(angle, 0.68)])
    outline(pen, 0.05, "rgb(215 90 130 / 0.2)")
  }
}

fn maki(pen: Pen, edit rng: Rng) {
  dome(pen, middle, 1.0, ["#33452c", "#22301f", "#111a10"])
  disc(pen, middle, 0.88, "#ddd6c2")
  sprinkle(pen, 150, 0.78, 0.11, "#fffdf6", edit rng)
  dome(pen, point(0.2, 0.18), 0.27, ["#c6dd7a", "#7fa83f"])
  dome(pen, point(-0.08, -0.07), 0.37, ["#ffa477", "#f47b48", "#dd5f30"])
  for radius in [0.16, 0.3] {
    pen.begin_path()
    pen.arc(-0.16, -0.15, radius, -0.5, 2.0)
    outline(pen, 0.035, "rgb(255 228 205 / 0.75)")
  }

  sprinkle(pen, 7, 0.7, 0.045, "#2a2420", edit rng)
}

fn sprinkle(pen: Pen, count: Int, within: F64, size: F64, color: Str, edit rng: Rng) {
  for _ in 0..count {
    at = polar(tau * rng.float(), within * rng.float().sqrt())
    oval(pen, at, size, size * 0.55, tau * rng.float(), color)
  }
}

fn sprig(pen: Pen, leaves: Int, length: F64, edit rng: Rng) {
  first = tau * rng.float()
  width = length * 0.72 / F64(max(leaves, 3))
  for leaf in 0..leaves {
    angle = first + tau * (F64(leaf) + 0.3 * rng.float()) / F64(leaves)
    at = polar(angle, length / 2.0)
    oval(pen, at + point(0.02, 0.03), length / 2.0, width, angle, "rgb(30 25 5 / 0.3)")
    oval(pen, at, length / 2.0, width, angle, if leaf % 2 == 0 { "#4c8a34" } else { "#3a7229" })
    trace_path(pen, [middle, polar(angle, length * 0.8)])
    outline(pen, length * 0.04, "#9cc873")
  }
}
