// Fitting the kitchen into a canvas of any shape.
import ../rules/point { Point, point }

// This much of the kitchen is always in view, in millimeters.
const least_width = 310.0
const least_height = 386.0

// The chef stands at the bottom of the canvas, so spare room goes above and to the sides.
pub const bottom_edge = 228.0

// The plate's middle is at `origin` in the canvas, and a millimeter is `scale` pixels.
pub data Camera { origin: Point, scale: F64 }

pub fn Camera.fitting(width: F64, height: F64) -> Camera {
  scale = max(min(width / least_width, height / least_height), 0.01)
  Camera { origin: point(width / 2.0, height - bottom_edge * scale), scale }
}

pub fn Camera.to_kitchen(self, pixel: Point) -> Point { (pixel - @origin) / @scale }

pub fn Camera.to_canvas(self, at: Point) -> Point { @origin + at * @scale }

expect Camera.fitting(1000.0, 772.0).to_kitchen(point(520.0, 296.0)) == point(10.0, -10.0)
expect Camera.fitting(310.0, 1000.0).to_canvas(point(-155.0, 228.0)) == point(0.0, 1000.0)
