// Exact geometry in the ring. Lengths are whole centimeters, and y points down the page.
import json { Json }

part proofs/meeting
part proofs/nearness

pub const ring_width = 3600
pub const ring_height = 2200

pub type Across = Int where 0 <= it <= ring_width
pub type Down = Int where 0 <= it <= ring_height
pub type Difference = Int where -ring_width <= it <= ring_width
pub type Gap = Int where 0 < it <= ring_width

// A place in the ring. There's no way to write one that's outside it.
pub data Point is Json { x: Across, y: Down }

// The way from one point to another.
pub data Offset { x: Difference, y: Difference }

pub data Segment { from: Point, to: Point }

pub fn Point.toward(self, other: Point) -> Offset { Offset { x: other.x - @x, y: other.y - @y } }

// Stops at the edge of the ring.
pub fn Point.moved(self, offset: Offset) -> Point {
  Point { x: (@x + offset.x).clamp(0, ring_width), y: (@y + offset.y).clamp(0, ring_height) }
}

pub spec fn square(x: Int, y: Int) -> Int { x * x + y * y }

pub fn Point.squared_distance(self, other: Point) -> Int {
  claim result == square(other.x - @x, other.y - @y)
  claim 0 <= result <= 2 * ring_width * ring_width

  offset = @toward(other)
  offset.dot(offset)
}

// The distance to the nearest centimeter.
pub fn Point.distance(self, other: Point) -> Int {
  spec doubled = 4 * square(other.x - @x, other.y - @y)
  claim result >= 0 and doubled < (2 * result + 1) * (2 * result + 1)
  claim result == 0 or doubled >= (2 * result - 1) * (2 * result - 1)

  ((4 * @squared_distance(other)).isqrt() + 1) / 2
}

// This is positive if `other` points ahead of this offset, and negative if it points behind.
pub fn Offset.dot(self, other: Offset) -> Int { @x * other.x + @y * other.y }

// This is positive if `other` points to the right of this offset, and negative if to the left.
pub fn Offset.cross(self, other: Offset) -> Int { @x * other.y - @y * other.x }

pub fn Segment.direction(self) -> Offset { @from.toward(@to) }

// This is positive if the point is to the right of the segment's line.
pub spec fn offside(line: Segment, point: Point) -> Int {
  (line.to.x - line.from.x) * (point.y - line.from.y)
    - (line.to.y - line.from.y) * (point.x - line.from.x)
}

// Gives 1 for a point to the right of the segment's line, -1 for one to its left, and 0 on it.
pub fn Segment.side_of(self, point: Point) -> Int {
  claim result == offside(self, point).sign()

  @direction().cross(@from.toward(point)).sign()
}

// A place on each of two segments, `first` and `second` parts out of `whole` along them. The
// numbers have no limit, so the places needn't be at whole centimeters.
pub spec data Places { first: Int, second: Int, whole: Int }

pub spec fn Places.are_on_both(self) -> Bool {
  @whole > 0 and 0 <= @first <= @whole and 0 <= @second <= @whole
}

// How far apart the two places are, across and down, times `whole`.
pub spec fn Places.across(self, a: Segment, b: Segment) -> Int {
  between(a.from.x, a.to.x, @first, @whole) - between(b.from.x, b.to.x, @second, @whole)
}

pub spec fn Places.down(self, a: Segment, b: Segment) -> Int {
  between(a.from.y, a.to.y, @first, @whole) - between(b.from.y, b.to.y, @second, @whole)
}

// The number that's `part` out of `whole` of the way from one to another, times `whole`.
pub spec fn between(from: Int, to: Int, part: Int, whole: Int) -> Int {
  from * whole + (to - from) * part
}

pub spec fn Places.coincide(self, a: Segment, b: Segment) -> Bool {
  @are_on_both() and @across(a, b) == 0 and @down(a, b) == 0
}

// Whether two segments have any point in common, even if they only touch.
pub spec fn touch(a: Segment, b: Segment) -> Bool {
  opaque
  any places: Places { places.coincide(a, b) }
}

pub fn Segment.meets(self, other: Segment) -> Bool {
  claim result == touch(self, other)

  proof straddling_is_touching(self, other)
  overlap(@from.x, @to.x, other.from.x, other.to.x)
    and overlap(@from.y, @to.y, other.from.y, other.to.y)
    and @side_of(other.from) * @side_of(other.to) <= 0
    and other.side_of(@from) * other.side_of(@to) <= 0
}

fn overlap(a: Int, b: Int, c: Int, d: Int) -> Bool {
  min(a, b) <= max(c, d) and min(c, d) <= max(a, b)
}

pub spec fn Places.are_within(self, gap: Gap, a: Segment, b: Segment) -> Bool {
  (x, y) = (@across(a, b), @down(a, b))
  @are_on_both() and x * x + y * y < (gap * @whole) * (gap * @whole)
}

// Whether any place on one segment is closer than `gap` to any place on the other.
pub spec fn come_within(gap: Gap, a: Segment, b: Segment) -> Bool {
  opaque

  any places: Places { places.are_within(gap, a, b) }
}

pub fn Segment.passes_within(self, gap: Gap, other: Segment) -> Bool {
  claim result == come_within(gap, self, other)

  proof nearest_places_include_an_end(gap, self, other)
  @meets(other)
    or [other.from, other.to].any(end => @is_within(gap, end))
    or [@from, @to].any(end => other.is_within(gap, end))
}

fn Segment.is_within(self, gap: Gap, point: Point) -> Bool {
  claim result == is_near(gap, self, point)

  proof nearest_place_is_the_foot(gap, self, point)
  (direction, way) = (@direction(), @from.toward(point))
  (along, aside, squared_length) =
    (direction.dot(way), direction.cross(way), direction.dot(direction))
  if along <= 0 { return @from.squared_distance(point) < gap * gap }
  if along >= squared_length { return @to.squared_distance(point) < gap * gap }
  aside * aside < gap * gap * squared_length
}

// The point is `part` out of `whole` along the line, to within a centimeter across and down.
pub spec fn is_part_way(line: Segment, part: Int, whole: Int, point: Point) -> Bool {
  if part >= whole { return point == line.to }
  if part <= 0 { return point == line.from }
  (point.x * whole - between(line.from.x, line.to.x, part, whole)).abs() < whole
    and (point.y * whole - between(line.from.y, line.to.y, part, whole)).abs() < whole
}

// It never goes past either end.
pub fn Segment.part_way(self, part: Int, whole: Int) -> Point {
  claim is_part_way(self, part, whole, result)

  if part >= whole { return @to }
  if part <= 0 { return @from }
  direction = @direction()
  @from.moved(Offset { x: direction.x * part / whole, y: direction.y * part / whole })
}

// The segments that join each point to the next.
pub fn joined(points: [Point]) -> List<Segment> {
  List.filled_by(max(points.size - 1, 0), i => Segment { from: points[i], to: points[i + 1] })
}
