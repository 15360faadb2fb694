// Finds room in the ring for something that mustn't cover what's already drawn there.
import ./geometry { Point, ring_height, ring_width }

// How far something is drawn from its middle, across and down.
pub data Reach { x: Int, y: Int } where 0 < x <= 500 and 0 < y <= 500

pub fn Reach.new(x: Int, y: Int) -> Reach { Reach { x, y } }

// The rectangle of ground that something covers.
pub data Footprint { middle: Point, reach: Reach }

pub spec fn overlap(a: Footprint, b: Footprint) -> Bool {
  (a.middle.x - b.middle.x).abs() < a.reach.x + b.reach.x
    and (a.middle.y - b.middle.y).abs() < a.reach.y + b.reach.y
}

pub spec fn is_inside_fence(footprint: Footprint) -> Bool {
  footprint.reach.x <= footprint.middle.x <= ring_width - footprint.reach.x
    and footprint.reach.y <= footprint.middle.y <= ring_height - footprint.reach.y
}

// A rectangle, which includes its edges.
data Patch { left: Int, top: Int, right: Int, bottom: Int }

spec fn Patch.has(self, point: Point) -> Bool {
  @left <= point.x <= @right and @top <= point.y <= @bottom
}

spec fn Patch.is_in_ring(self) -> Bool {
  0 <= @left <= @right <= ring_width and 0 <= @top <= @bottom <= ring_height
}

fn Patch.is_empty(self) -> Bool { @left > @right or @top > @bottom }

// The places that are left for the middle of something that has this reach.
pub type Room { pub readonly reach: Reach, patches: List<Patch> }
  claim every patch in @patches { patch.is_in_ring() }

pub spec fn Room.has(self, place: Point) -> Bool {
  any patch in @patches { patch.has(place) }
}

pub fn Room.new(reach: Reach) -> Room {
  claim result.reach == reach
  claim every middle: Point {
    result.has(middle) == is_inside_fence(Footprint { middle, reach })
  }

  (right, bottom) = (ring_width - reach.x, ring_height - reach.y)
  Room { reach, patches: [Patch { left: reach.x, top: reach.y, right, bottom }] }
}

pub fn Room.keep_off(edit self, footprint: Footprint) {
  claim @reach == old @reach
  claim every middle: Point {
    @has(middle)
      == ((old self).has(middle) and not overlap(Footprint { middle, reach: @reach }, footprint))
  }

  (across, down) = (footprint.reach.x + @reach.x - 1, footprint.reach.y + @reach.y - 1)
  (x, y) = (footprint.middle.x, footprint.middle.y)
  hole = Patch { left: x - across, top: y - down, right: x + across, bottom: y + down }
  @patches = @patches.flat_map(patch => patch.without(hole))
}

// The pieces above and below the hole come first, so they win a tie for the nearest. That keeps
// more letters off her route, which tends to run across the ring.
fn Patch.without(self, hole: Patch) -> List<Patch> {
  (top, bottom) = (max(@top, hole.top), min(@bottom, hole.bottom))
  if top > bottom or hole.right < @left or @right < hole.left { return [self] }
  [
    Patch { ..self, bottom: top - 1 },
    Patch { ..self, top: bottom + 1 },
    Patch { left: @left, top, right: hole.left - 1, bottom },
    Patch { left: hole.right + 1, top, right: @right, bottom },
  ].filter(piece => not piece.is_empty())
}

pub fn Room.nearest(self, point: Point) -> Point? {
  claim if result is some(found) { @has(found) }
  claim every place: Point {
    if @has(place) {
      result is some(found) and found.squared_distance(point) <= place.squared_distance(point)
    }
  }

  @patches.map(patch => patch.nearest(point)).min_by(place => place.squared_distance(point))
}

fn Patch.nearest(self, point: Point) -> Point {
  proved require @is_in_ring()
  claim @has(result)
  claim every place: Point {
    if @has(place) {
      result.squared_distance(point) <= place.squared_distance(point)
    }
  }

  Point { x: point.x.clamp(@left, @right), y: point.y.clamp(@top, @bottom) }
}
