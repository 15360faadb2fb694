type Small = Int where 0 <= it <= 4

fn segment(x1: Across, y1: Down, x2: Across, y2: Down) -> Segment {
  Segment { from: Point { x: x1, y: y1 }, to: Point { x: x2, y: y2 } }
}

expect Point { x: 0, y: 0 }.distance(Point { x: 300, y: 400 }) == 500
expect Point { x: 0, y: 0 }.distance(Point { x: 2, y: 2 }) == 3
expect Point { x: 10, y: 2190 }.moved(Offset { x: -50, y: 50 }) == Point { x: 0, y: 2200 }

// Someone who runs across the page has the bottom of it on their right.
expect segment(0, 5, 10, 5).side_of(Point { x: 3, y: 9 }) == 1
expect segment(0, 0, 100, 40).part_way(1, 4) == Point { x: 25, y: 10 }
expect segment(0, 0, 100, 40).part_way(0, 0) == Point { x: 100, y: 40 }

fn lies_on(point: Point, line: Segment) -> Bool {
  (back, on) = (point.toward(line.from), point.toward(line.to))
  back.cross(on) == 0 and back.dot(on) <= 0
}

// Solves for where the two lines cross, as one would on paper.
fn meets_by_algebra(a: Segment, b: Segment) -> Bool {
  slant = F64(a.direction().cross(b.direction()))
  if slant == 0.0 {
    return lies_on(a.from, b) or lies_on(a.to, b) or lies_on(b.from, a) or lies_on(b.to, a)
  }

  gap = a.from.toward(b.from)
  0.0 <= F64(gap.cross(a.direction())) / slant <= 1.0
    and 0.0 <= F64(gap.cross(b.direction())) / slant <= 1.0
}

test "segments meet just when algebra says so" (n: [Small; 8]) {
  (a, b) = (segment(n[0], n[1], n[2], n[3]), segment(n[4], n[5], n[6], n[7]))
  expect a.meets(b) == meets_by_algebra(a, b)
}

test "a near miss is measured from the side of a segment, or from its nearer end" {
  line = segment(100, 100, 200, 100)
  for other in [segment(150, 105, 150, 300), segment(203, 104, 300, 300), segment(0, 0, 97, 96)] {
    expect line.passes_within(6, other) and other.passes_within(6, line)
    expect not line.passes_within(5, other)
  }
}
