// A jump's line, which runs through its bar without end.
import ./geometry { Offset, Point, Segment, between }
import ./obstacle { Obstacle }
import ./route { Side }
import ./vector { Vector }

// `forward` is the way that the dog takes the jump.
pub data Line { middle: Point, forward: Offset }

pub fn line_of(jump: Obstacle) -> Line {
  // At this length, rounding turns the line by less than a centimeter across the whole ring.
  way = Vector.facing(F64(jump.heading)) * 3600.0
  (x, y) = (way.x.round().to_int_clamped(-3600, 3600), way.y.round().to_int_clamped(-3600, 3600))
  Line { middle: jump.center, forward: Offset { x, y } }
}

// These are positive on the landing side, and on the dog's right. They have the same scale.
pub fn Line.ahead(self, point: Point) -> Int { @forward.dot(@middle.toward(point)) }
pub fn Line.aside(self, point: Point) -> Int { @forward.cross(@middle.toward(point)) }

pub fn Line.is_crossed_by(self, step: Segment) -> Bool {
  (@ahead(step.from) > 0) != (@ahead(step.to) > 0)
}

// The step goes over the line, at a place that's on this side of the jump.
pub spec fn Line.is_crossed_on(self, side: Side, step: Segment) -> Bool {
  (from, to) = (@ahead(step.from), @ahead(step.to))
  (part, whole) = (from.abs(), (to - from).abs())
  (from > 0) != (to > 0)
    and between(from, to, part, whole) == 0
    and (side == :right) == (between(@aside(step.from), @aside(step.to), part, whole) > 0)
}

// The side of the jump on which a step goes over the line, if it does.
pub fn Line.side_crossed(self, step: Segment) -> Side? {
  claim (result is not none) == @is_crossed_by(step)
  claim if result is some(side) { @is_crossed_on(side, step) }

  if not @is_crossed_by(step) { return none }
  (before, after) = (@ahead(step.from).abs(), @ahead(step.to).abs())
  if @aside(step.from) * after + @aside(step.to) * before > 0 { :right } else { :left }
}

// How far along a step it is to the line, to the nearest centimeter. It's 0 for one that doesn't
// cross.
pub fn Line.distance_along(self, step: Segment) -> Int {
  spec length = step.from.distance(step.to)
  spec from = @ahead(step.from)
  spec to = @ahead(step.to)
  claim if @is_crossed_by(step) {
    2 * between(from, to, result, length).abs() <= (to - from).abs()
  }

  if not @is_crossed_by(step) { return 0 }
  (before, after) = (@ahead(step.from).abs(), @ahead(step.to).abs())
  (2 * step.from.distance(step.to) * before + before + after) / (2 * (before + after))
}
