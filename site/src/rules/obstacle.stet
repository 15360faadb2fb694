// Jumps and tunnels, and the ground that each one covers.
import json { Json }
import ./geometry { Gap, Point, Segment, come_within, joined, ring_height, ring_width }
import ./route { Side }
import ./survey
import ./vector { Vector }

// An obstacle's middle stays this far from the fence, which leaves the dog room to get round it.
pub const fence_margin = 300

pub const tunnel_length = 500.0
pub const tunnel_radius = 35.0
pub const bar_reach = 70.0
pub const wing_reach = 120.0

const jump_depth = 30.0
const tunnel_pieces = 10

// Gates are set a little way in from the ends, so that a step from an end goes right through one.
const gate_inset = 5.0

pub table Kind | label: Str {
  jump         | "Jump"
  tunnel       | "Tunnel"
}

pub type Heading = Int where 0 <= it < 360

// How many degrees a tunnel turns from end to end, to the dog's right.
pub type Bend = Int where -180 <= it <= 180

pub type Site = Point
  where fence_margin <= it.x <= ring_width - fence_margin
    and fence_margin <= it.y <= ring_height - fence_margin

// `heading` is the way that the dog goes through the middle. A jump ignores `bend`. The wings are
// those that she has chosen for when it's that kind of turn, and none is the dog's choice.
pub data Obstacle is Json {
  key id: Int,
  kind: Kind,
  center: Site,
  heading: Heading,
  bend: Bend = 0,
  backside_wing: Side? = none,
  wrap_wing: Side? = none,
}

// It gets an id of its own when it's added to a plan.
pub fn Obstacle.new(kind: Kind, center: Site, heading: Heading, bend: Bend = 0) -> Obstacle {
  Obstacle { id: 0, kind, center, heading, bend }
}

// The dog goes in by `entry` and out by `exit`, and nobody can go through a wall. Each gate runs
// from the dog's left to its right, so the side to take it from is on the gate's own right.
// A tunnel is wide enough for her to stand clear of both walls, so it has a `floor` too. That's its
// middle line and its two mouths.
pub data Shape { entry: Segment, exit: Segment, walls: List<Segment>, floor: List<Segment> }

// Whether any place on the line is closer than `gap` to any line of the shape.
pub spec fn brushes(gap: Gap, line: Segment, shape: Shape) -> Bool {
  come_within(gap, line, shape.entry)
    or come_within(gap, line, shape.exit)
    or (any wall in shape.walls { come_within(gap, line, wall) })
    or (any edge in shape.floor { come_within(gap, line, edge) })
}

pub fn Shape.is_within(self, gap: Gap, line: Segment) -> Bool {
  claim result == brushes(gap, line, self)

  (@walls + @floor + [@entry, @exit]).any(edge => line.passes_within(gap, edge))
}

pub fn site_near(point: Point) -> Site {
  Point {
    x: point.x.clamp(fence_margin, ring_width - fence_margin),
    y: point.y.clamp(fence_margin, ring_height - fence_margin),
  }
}

// The nearest heading that's a multiple of five degrees.
pub fn heading_near(degrees: F64) -> Heading {
  ((degrees / 5.0).round().to_int_clamped(-1000, 1000) * 5).floor_mod(360)
}

pub fn Obstacle.turn(edit self, degrees: Int) { @heading = (@heading + degrees).floor_mod(360) }

// Marks the other side, and leaves the obstacle lying where it is.
pub fn Obstacle.flip(edit self) {
  @turn(180)
  @bend = -@bend
}

// How far it is from the middle to either end, along the way through.
pub fn Obstacle.reach(self) -> F64 {
  (if @kind == :tunnel { tunnel_length } else { jump_depth }) / 2.0
}

// The way that the dog is going, `along` centimeters past the middle.
pub fn Obstacle.heading_at(self, along: F64) -> F64 {
  bend = if @kind == :tunnel { F64(@bend) } else { 0.0 }
  F64(@heading) + bend * along.clamp(-@reach(), @reach()) / tunnel_length
}

// The point that's `along` centimeters past the middle, and `aside` to the dog's right. Beyond
// either end, the way through goes straight on.
pub fn Obstacle.point_at(self, along: F64, aside: F64 = 0.0) -> Point {
  @place_at(along, aside: aside).point()
}

// The same place, before it's rounded to whole centimeters.
pub fn Obstacle.place_at(self, along: F64, aside: F64 = 0.0) -> Vector {
  inside = along.clamp(-@reach(), @reach())
  half_turn = (@heading_at(inside / 2.0) - F64(@heading)).to_radians()
  chord = if half_turn == 0.0 { inside } else { inside * half_turn.sin() / half_turn }
  on_arc = Vector.at(@center) + Vector.facing(@heading_at(inside / 2.0)) * chord
  forward = Vector.facing(@heading_at(inside))
  on_arc + forward * (along - inside) + forward.turned_right() * aside
}

// A line from one end to the other, which keeps `aside` to the right of the middle.
pub fn Obstacle.spine(self, aside: F64 = 0.0) -> List<Point> {
  pieces = if @kind == :tunnel and @bend != 0 { tunnel_pieces } else { 1 }
  List.filled_by(pieces + 1, i => @point_at(@reach() * (F64(2 * i) / F64(pieces) - 1.0), aside))
}

// A line across the way through, from `reach` on the dog's left to as far on its right.
pub fn Obstacle.across(self, along: F64, reach: F64) -> Segment {
  Segment { from: @point_at(along, -reach), to: @point_at(along, reach) }
}

// Where the number stands. As in a real ring, that marks the side to take the obstacle from.
pub fn Obstacle.marker(self) -> Point {
  @point_at(-@reach() - 55.0, if @kind == :tunnel { -85.0 } else { -wing_reach })
}

pub fn Obstacle.shape(self) -> Shape {
  // The prover can't follow sines, so obstacle.tests tries this at every heading and every bend.
  tested claim survey.is_outline_of(self, result)

  opening = if @kind == :tunnel { tunnel_radius } else { bar_reach }
  var walls = joined(@spine(-opening)) + joined(@spine(opening))
  if @kind == :jump {
    for side in [-1.0, 1.0] {
      walls.push(Segment {
        from: @point_at(0.0, side * bar_reach),
        to: @point_at(0.0, side * wing_reach),
      })
    }
  }

  floor: List<Segment> = if @kind == :tunnel {
    joined(@spine()) + [@across(-@reach(), opening), @across(@reach(), opening)]
  } else {
    []
  }

  gate = @reach() - gate_inset
  Shape { entry: @across(-gate, opening), exit: @across(gate, opening), walls, floor }
}
