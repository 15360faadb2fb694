// The ground that an obstacle covers, worked out as a surveyor would, with no rounding. It shares
// no code and no constant with obstacle.stet, which it's there to check.
import ./geometry { Point }
import ./obstacle { Obstacle }

// A place on the middle line, and the angle at which the dog goes through it, in radians.
pub data Station { x: F64, y: F64, angle: F64 }

// The station that's `along` centimeters past the middle. A bent tunnel is an arc of five meters.
pub fn station(obstacle: Obstacle, along: F64) -> Station {
  (x, y) = (F64(obstacle.center.x), F64(obstacle.center.y))
  middle = F64(obstacle.heading).to_radians()
  if obstacle.kind == :jump or obstacle.bend == 0 {
    return Station { x: x + along * middle.cos(), y: y + along * middle.sin(), angle: middle }
  }

  radius = 500.0 / F64(obstacle.bend).to_radians()
  angle = middle + along / radius
  Station {
    x: x + radius * (angle.sin() - middle.sin()),
    y: y - radius * (angle.cos() - middle.cos()),
    angle,
  }
}

// How far a point is ahead of the station, and to its right.
pub fn Station.locate(self, point: Point) -> (F64, F64) {
  (x, y) = (F64(point.x) - @x, F64(point.y) - @y)
  (x * @angle.cos() + y * @angle.sin(), y * @angle.cos() - x * @angle.sin())
}

// A tunnel is 70 cm wide. This is 0 for a point that's inside it.
pub fn distance_from_tunnel(tunnel: Obstacle, point: Point) -> F64 {
  var nearest = 10_000.0
  for along in -250..=250 {
    (ahead, aside) = station(tunnel, F64(along)).locate(point)
    nearest = min(nearest, ahead.hypot(max(aside.abs() - 35.0, 0.0)))
  }

  nearest
}
