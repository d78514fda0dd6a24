import json { Json }

// A place or a velocity, seen from above. Places are in millimeters from the middle of the plate,
// and y points toward the chef.
pub data Point { x: F64 = 0.0, y: F64 = 0.0 }
pub Point is vector
pub Point is Json

pub fn point(x: F64, y: F64) -> Point { Point { x, y } }

// The point that's `distance` from the origin, at an angle in radians clockwise from the right.
pub fn polar(angle: F64, distance: F64) -> Point { point(angle.cos(), angle.sin()) * distance }

pub fn Point.length(self) -> F64 { (@x * @x + @y * @y).sqrt() }

pub fn Point.angle(self) -> F64 { @y.atan2(@x) }

pub fn Point.distance_to(self, other: Point) -> F64 { (other - self).length() }

// The point that's a fraction of the way from here to `other`.
pub fn Point.toward(self, other: Point, fraction: F64) -> Point { self + (other - self) * fraction }

pub fn path_length(path: [Point]) -> F64 {
  var length = 0.0
  for i in 1..path.size { length += path[i - 1].distance_to(path[i]) }
  length
}
