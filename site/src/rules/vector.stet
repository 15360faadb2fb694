// Floating-point vectors, for shaping curves and drawing. The rules are judged in whole numbers.
import ./geometry { Offset, Point, ring_height, ring_width }

pub data Vector { x: F64 = 0.0, y: F64 = 0.0 }
pub Vector is vector

pub fn Vector.at(point: Point) -> Vector { Vector { x: F64(point.x), y: F64(point.y) } }
pub fn Vector.along(offset: Offset) -> Vector { Vector { x: F64(offset.x), y: F64(offset.y) } }

// A vector of length one. Zero degrees is to the right, and angles go clockwise.
pub fn Vector.facing(degrees: F64) -> Vector {
  Vector { x: degrees.to_radians().cos(), y: degrees.to_radians().sin() }
}

pub fn Vector.length(self) -> F64 { (@x * @x + @y * @y).sqrt() }
pub fn Vector.degrees(self) -> F64 { @y.atan2(@x).to_degrees() }
pub fn Vector.turned_right(self) -> Vector { Vector { x: -@y, y: @x } }

// The nearest point in the ring.
pub fn Vector.point(self) -> Point {
  Point {
    x: @x.round().to_int_clamped(0, ring_width),
    y: @y.round().to_int_clamped(0, ring_height),
  }
}

// The direction from one point to another, in degrees.
pub fn bearing(from: Point, to: Point) -> F64 { Vector.along(from.toward(to)).degrees() }

// The shorter turn from one direction to another, which is positive if it's to the right.
pub fn turn_between(from: F64, to: F64) -> F64 { (to - from + 180.0).floor_mod(360.0) - 180.0 }

expect turn_between(350.0, 20.0) == 30.0
expect turn_between(20.0, 350.0) == -30.0
