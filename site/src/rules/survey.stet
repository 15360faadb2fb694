// The ground that an obstacle covers, worked out as a surveyor would, with no rounding. It's only
// for claims and tests, and shares no formula or constant with obstacle.stet, which it checks.
import ./geometry { Point, Segment }
import ./obstacle { Obstacle, Shape }

// A place on the middle line, and the angle at which the dog goes through it, in radians.
pub data Station { x: F64, y: F64, angle: F64 }

// The station that's `along` centimeters past the middle. A bent tunnel is an arc of five meters.
pub fn station(obstacle: Obstacle, along: F64) -> Station {
  (x, y) = (F64(obstacle.center.x), F64(obstacle.center.y))
  middle = F64(obstacle.heading).to_radians()
  if obstacle.kind == :jump or obstacle.bend == 0 {
    return Station { x: x + along * middle.cos(), y: y + along * middle.sin(), angle: middle }
  }

  radius = 500.0 / F64(obstacle.bend).to_radians()
  angle = middle + along / radius
  Station {
    x: x + radius * (angle.sin() - middle.sin()),
    y: y - radius * (angle.cos() - middle.cos()),
    angle,
  }
}

// How far a point is ahead of the station, and to its right.
pub fn Station.locate(self, point: Point) -> (F64, F64) {
  (x, y) = (F64(point.x) - @x, F64(point.y) - @y)
  (x * @angle.cos() + y * @angle.sin(), y * @angle.cos() - x * @angle.sin())
}

// These are how far to the jump's right the dog is, each time that the steps cross its line.
pub fn crossings_surveyed(jump: Obstacle, steps: [Segment]) -> List<F64> {
  steps.filter_map(step => {
    (from, to) = (station(jump, 0.0).locate(step.from), station(jump, 0.0).locate(step.to))
    if (from.0 > 0.0) == (to.0 > 0.0) { return none }
    from.1 + (to.1 - from.1) * from.0 / (from.0 - to.0)
  })
}

// A tunnel is 70 cm wide. This is 0 for a point that's inside it.
pub fn distance_from_tunnel(tunnel: Obstacle, point: Point) -> F64 {
  var nearest = 10_000.0
  for along in -250..=250 {
    (ahead, aside) = station(tunnel, F64(along)).locate(point)
    nearest = min(nearest, ahead.hypot(max(aside.abs() - 35.0, 0.0)))
  }

  nearest
}

// A jump has a bar of 140 cm, between uprights that are 30 cm deep, and a wing of 50 cm beyond
// each. A tunnel is 5 m by 70 cm. The gates are 5 cm in from the ends, and run from left to right.
pub fn is_outline_of(obstacle: Obstacle, shape: Shape) -> Bool {
  if obstacle.kind == :jump {
    (before, bar, after) =
      (station(obstacle, -15.0), station(obstacle, 0.0), station(obstacle, 15.0))
    [left, right, left_wing, right_wing] = shape.walls else return false
    return station(obstacle, -10.0).spans(shape.entry, -70.0, 70.0)
      and station(obstacle, 10.0).spans(shape.exit, -70.0, 70.0)
      and runs_beside([before, after], -70.0, [left])
      and runs_beside([before, after], 70.0, [right])
      and bar.spans(left_wing, -70.0, -120.0)
      and bar.spans(right_wing, 70.0, 120.0)
      and shape.floor.is_empty()
  }

  pieces = if obstacle.bend == 0 { 1 } else { 10 }
  stations = List.filled_by(pieces + 1, i => station(obstacle, F64(500 * i / pieces - 250)))
  shape.walls.size == 2 * pieces
    and shape.floor.size == pieces + 2
    and station(obstacle, -245.0).spans(shape.entry, -35.0, 35.0)
    and station(obstacle, 245.0).spans(shape.exit, -35.0, 35.0)
    and runs_beside(stations, -35.0, shape.walls[..pieces])
    and runs_beside(stations, 35.0, shape.walls[pieces..])
    and runs_beside(stations, 0.0, shape.floor[..pieces])
    and stations[0].spans(shape.floor[pieces], -35.0, 35.0)
    and stations[pieces].spans(shape.floor[pieces + 1], -35.0, 35.0)
}

// The lines go from each station to the next with no gap, keeping `aside` to the right.
fn runs_beside(stations: [Station], aside: F64, lines: [Segment]) -> Bool {
  for i, line in lines {
    is_joined = if i == 0 {
      stations[0].has_beside(line.from, aside)
    } else {
      line.from == lines[i - 1].to
    }

    if not (is_joined and stations[i + 1].has_beside(line.to, aside)) { return false }
  }

  true
}

fn Station.spans(self, line: Segment, from: F64, to: F64) -> Bool {
  @has_beside(line.from, from) and @has_beside(line.to, to)
}

// Rounding to whole centimeters moves a point by up to half a diagonal.
fn Station.has_beside(self, point: Point, aside: F64) -> Bool {
  (ahead, right) = @locate(point)
  ahead.hypot(right - aside) <= 0.71
}
