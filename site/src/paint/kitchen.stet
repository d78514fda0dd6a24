// The room, seen from above: a marble counter with the plate on it, and the floor in front.
import browser
import math { pi }
import random
import ../rules/dish { plate_radius }
import ../rules/point { Point, point, polar }
import ./camera { bottom_edge }
import ./pen { Pen, add_stops, circle, disc, dome, outline, trace_path, with_shadow }

const counter_edge = 158.0
const tile = 17.5

// No window shows further than this from the plate.
const far = 1200.0

pub fn paint_kitchen(pen: Pen) {
  paint_floor(pen)
  paint_counter(pen)
  paint_lamplight(pen)
}

fn paint_floor(pen: Pen) {
  pen.fill_style = "#2b2622"
  pen.fill_rect(-far, counter_edge, 2.0 * far, bottom_edge)
  pen.fill_style = "#8f8574"
  for row in 0..4 {
    for column in -60 + row % 2..60 by 2 {
      pen.fill_rect(F64(column) * tile, counter_edge + F64(row) * tile, tile, tile)
    }
  }

  shade = pen.create_linear_gradient(0, counter_edge, 0, bottom_edge)
  add_stops(shade, ["rgb(8 6 4 / 0.92)", "rgb(8 6 4 / 0.55)", "rgb(8 6 4 / 0.5)"])
  pen.fill_style = shade
  pen.fill_rect(-far, counter_edge, 2.0 * far, bottom_edge)
}

fn paint_counter(pen: Pen) {
  pen.save()
  pen.begin_path()
  pen.rect(-far, -far, 2.0 * far, far + counter_edge)
  pen.fill_style = "#24483f"
  pen.fill()
  pen.clip()
  paint_veins(pen)
  pen.restore()

  brass = pen.create_linear_gradient(0, counter_edge - 3.0, 0, counter_edge)
  add_stops(brass, ["#f0d391", "#c39a4a", "#6d5020"])
  pen.fill_style = brass
  pen.fill_rect(-far, counter_edge - 3.0, 2.0 * far, 3.0)
}

// The seed is fixed, so that the marble is the same in every frame.
fn paint_veins(pen: Pen) {
  var rng = random.new(11)
  for _ in 0..30 {
    var vein: List<Point> = [point(1000.0 * rng.float() - 600.0, 420.0 * rng.float() - 330.0)]
    var heading = 0.6
    for i in 0..36 {
      heading += 0.3 * rng.normal() + 0.2 * (0.6 - heading)
      vein.push(vein[i] + polar(heading, 8.0))
    }

    trace_path(pen, vein)
    outline(pen, 3.0 + 7.0 * rng.float(), "rgb(190 230 210 / 0.018)")
    outline(pen, 0.2 + 0.5 * rng.float(), "rgb(210 240 225 / 0.11)")
  }
}

fn paint_lamplight(pen: Pen) {
  light = pen.create_radial_gradient(-20, -20, 90, 0, 0, 400)
  add_stops(light, ["rgb(255 226 160 / 0.2)", "rgb(10 20 16 / 0.12)", "rgb(4 10 8 / 0.6)"])
  pen.fill_style = light
  pen.fill_rect(-far, -far, 2.0 * far, 2.0 * far)
}

pub fn paint_plate(pen: Pen) {
  middle = Point {}
  with_shadow(pen, 9.0, "rgb(0 0 0 / 0.5)", () => disc(pen, middle, plate_radius, "#ddd6c8"))
  dome(pen, middle, plate_radius - 0.8, ["#fffefb", "#fdfbf6", "#faf7f0", "#efeadf"])
  circle(pen, middle, plate_radius - 4.0)
  outline(pen, 0.6, "#cfb277")

  // The well is shaded on the side nearest the light, and catches it on the other.
  well = plate_radius - 24.0
  hollow = pen.create_linear_gradient(-well, -well, well, well)
  add_stops(hollow, ["rgb(120 100 70 / 0.1)", "rgb(120 100 70 / 0.03)", "rgb(255 255 255 / 0.5)"])
  pen.stroke_style = hollow
  for width in [7.0, 4.0, 1.5] {
    circle(pen, middle, well - width / 2.0)
    pen.line_width = width
    pen.stroke()
  }

  pen.begin_path()
  pen.arc(0, 0, plate_radius - 10.0, pi * 1.12, pi * 1.38)
  outline(pen, 2.5, "rgb(255 255 255 / 0.9)")
}
