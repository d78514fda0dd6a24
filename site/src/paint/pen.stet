// Small helpers for drawing in millimeters. The light comes from the top left.
import browser
import math { tau }
import ../rules/point { Point }

pub type Pen = CanvasRenderingContext2D

pub fn circle(pen: Pen, at: Point, radius: F64) {
  pen.begin_path()
  pen.arc(at.x, at.y, radius, 0, tau)
}

pub fn disc(pen: Pen, at: Point, radius: F64, color: Str) {
  circle(pen, at, radius)
  pen.fill_style = color
  pen.fill()
}

pub fn oval(pen: Pen, at: Point, length: F64, width: F64, angle: F64, color: Str) {
  pen.begin_path()
  pen.ellipse(at.x, at.y, length, width, angle, 0, tau)
  pen.fill_style = color
  pen.fill()
}

// A disc that looks like a dome. Its colors run from the lit spot to the rim.
pub fn dome(pen: Pen, at: Point, radius: F64, colors: [Str]) {
  lit = at - Point { x: radius, y: radius } * 0.3
  shading = pen.create_radial_gradient(lit.x, lit.y, 0, at.x, at.y, radius)
  add_stops(shading, colors)
  circle(pen, at, radius)
  pen.fill_style = shading
  pen.fill()
}

pub fn add_stops(gradient: CanvasGradient, colors: [Str]) {
  for i, color in colors {
    gradient.add_color_stop(F64(i) / F64(colors.size - 1), color)
  }
}

pub fn trace_path(pen: Pen, path: [Point]) {
  pen.begin_path()
  for at in path { pen.line_to(at.x, at.y) }
}

// Draws the current path as a line with round ends.
pub fn outline(pen: Pen, width: F64, color: Str) {
  pen.line_width = width
  pen.line_cap = :round
  pen.line_join = :round
  pen.stroke_style = color
  pen.stroke()
}

// The halo keeps a dark line visible over the counter, the food and the sauce.
pub fn haloed_outline(pen: Pen, width: F64, color: Str) {
  outline(pen, width + 1.4, "rgb(255 255 255 / 0.85)")
  outline(pen, width, color)
}

// Whatever `draw` paints casts the shadow of something that's `height` millimeters tall.
pub fn with_shadow(pen: Pen, height: F64, color: Str, draw: fn()) {
  // A canvas measures shadows in pixels, whatever its transform.
  pixels = height * pen.get_transform().a.hypot(pen.get_transform().b)
  pen.save()
  pen.shadow_color = color
  pen.shadow_blur = pixels * 1.4
  pen.shadow_offset_x = pixels * 0.4
  pen.shadow_offset_y = pixels * 0.7
  draw()
  pen.restore()
}
