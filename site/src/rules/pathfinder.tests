import ./fixtures { jump_at, tunnel_at }
import ./geometry { Segment }
import ./obstacle { Bend, Heading, Kind, site_near }
import ./route { Side }
import ./scatter { Grid, Nudge, Pick, nudged, with_wings }
import ./slow_search { least_length, length_of }
import ./survey { crossings_surveyed, station }

test "the dog runs straight down a straight course" {
  track = find_track([jump_at(500, 1000, 0), tunnel_at(1500, 1000, 0)])
  expect track.steps.all(step => step.to.y == 1000 and step.to.x > step.from.x)
  expect track.steps[0].from == Point { x: 100, y: 1000 }
}

type Spacing = Int where 150 <= it <= 700
type Skew = Int where -20 <= it <= 20

test "the dog never turns back on its way to an obstacle that's ahead of it, however near" (
  kinds: (Kind, Kind),
  direction: Heading,
  skews: (Skew, Skew),
  spacing: Spacing,
) {
  // The first one's exit and the second one's entry are `spacing` apart, about the ring's middle.
  (middle, forward) = (Vector { x: 1800.0, y: 1100.0 }, Vector.facing(F64(direction)))
  obstacles = [(kinds.0, skews.0, -1.0), (kinds.1, skews.1, 1.0)].map(((kind, skew, sign)) => {
    obstacle = Obstacle(kind, middle.point(), (direction + skew).floor_mod(360))
    offset = forward * F64(spacing) * 0.5 + Vector.facing(F64(obstacle.heading)) * obstacle.reach()
    Obstacle { ..obstacle, center: (middle + offset * sign).point() }
  })

  for step in find_track(obstacles).steps {
    expect F64(step.direction().x) * forward.x + F64(step.direction().y) * forward.y >= 0.0
  }
}

test "the dog goes round a wing to reach the back of a jump" {
  track = find_track([jump_at(500, 1000, 0), jump_at(1500, 1000, 180)])
  leap = track.steps[track.passages[1].enter]
  expect leap.from.x > 1500 > leap.to.x
}

test "the dog goes round an obstacle that isn't next" {
  track = find_track([jump_at(500, 1000, 0), jump_at(2500, 1000, 0), tunnel_at(1500, 1000, 90)])
  expect track.steps[..track.passages[1].enter].any(step => (step.to.y - 1000).abs() > 250)
}

test "the dog comes back past the nearer wing" {
  track = find_track([jump_at(1800, 1000, 0), jump_at(1200, 600, 0)])
  expect track.steps.filter(step => step.from.x > 1800 >= step.to.x).map(step => step.to.y < 1000)
    == [true]
  expect (track.steps.sum(step => step.from.distance(step.to)) + 5) / 10 == 207
}

type Setback = Int where 500 <= it <= 650
type Sidestep = Int where 250 <= it <= 450

test "a wrap or a backside goes round the wing that's nearer the other jump" (
  headings: (Heading, Heading),
  setback: Setback,
  sidestep: Sidestep,
  is_to_the_right: Bool,
  is_backside: Bool,
) {
  // For a wrap the next jump is behind this one, and for a backside the last one is beyond it.
  jump = jump_at(1800, 1100, headings.0)
  (beyond, sign) =
    (if is_backside { setback } else { -setback }, if is_to_the_right { 1.0 } else { -1.0 })
  at = surveyed(jump, 0.0, F64(beyond), sign * F64(sidestep))
  other = jump_at(at.x, at.y, headings.1)
  track = find_track(if is_backside { [other, jump] } else { [jump, other] })
  between = track.steps[track.passages[0].leave + 1..track.passages[1].enter]

  // These are how far toward the other jump's side the dog is, each time that it comes level.
  asides = crossings_surveyed(jump, between).map(aside => sign * aside)
  expect asides.size == 1 and asides[0] > 120.0
}

// The point that's `beyond` the obstacle's station at `along`, and `aside` to the right of that.
fn surveyed(obstacle: Obstacle, along: F64, beyond: F64, aside: F64) -> Point {
  at = station(obstacle, along)
  (cos, sin) = (at.angle.cos(), at.angle.sin())
  Vector { x: at.x + beyond * cos - aside * sin, y: at.y + beyond * sin + aside * cos }.point()
}

// Posts that stand round an obstacle, so far `beyond` its ends and `beside` its walls or wings.
// There's one at each corner, and more along a curve.
fn posts_round(obstacle: Obstacle, beyond: F64, beside: F64) -> List<Point> {
  (end, side) = if obstacle.kind == :tunnel { (250.0, 35.0) } else { (15.0, 120.0) }
  pieces = if obstacle.kind == :tunnel and obstacle.bend != 0 { 6 } else { 1 }
  [1.0, -1.0].flat_map(sign => List.filled_by(pieces + 1, i => {
    along = sign * (end + beyond) * (F64(2 * i) / F64(pieces) - 1.0)
    inside = along.clamp(-end, end)
    surveyed(obstacle, inside, along - inside, sign * (side + beside))
  }))
}

// The point that's `length` beyond `to`, on the line from `from`.
fn onward(from: Point, to: Point, length: F64) -> Point {
  way = Vector.along(from.toward(to))
  (Vector.at(to) + way * (length / way.length())).point()
}

const open_grid = Grid {
  columns: 3,
  rows: 2,
  corner: Point { x: 800, y: 600 },
  across: 1000,
  down: 1000,
}

test "on any open course, the dog's way to each obstacle is no longer than a plodder's" (
  picks: [Pick; 4],
  nudges: [(Nudge, Nudge); 4],
) {
  expect_no_longer_than_plodder(nudged(open_grid.scatter(picks), nudges))
}

test "nor is its way by the wings that she chose" (
  picks: [Pick; 4],
  nudges: [(Nudge, Nudge); 4],
  wings: [(Side?, Side?); 4],
) {
  expect_no_longer_than_plodder(with_wings(nudged(open_grid.scatter(picks), nudges), wings))
}

// This runs from the middle of the jump to the edge of the ring, away from the chosen wing.
fn hedge(jump: Obstacle, chosen: Side) -> Segment {
  sign = if chosen == :left { 1.0 } else { -1.0 }
  ends = List.filled_by(400, i => surveyed(jump, 0.0, 0.0, sign * 10.0 * F64(i)))
  to = ends.last_where(end => 0 < end.x < 3600 and 0 < end.y < 2200) else panic("it's in the ring")
  Segment { from: jump.center, to }
}

// A plodder leaves each obstacle as the dog does, and runs straight on for a stride of 1.7 m. It
// comes to the next likewise. In between it goes from post to post, the shortest way, and a hedge
// keeps it to any wing that's chosen.
fn expect_no_longer_than_plodder(obstacles: [Obstacle]) {
  posts = obstacles.flat_map(obstacle => posts_round(obstacle, 70.0, 90.0))
  fences = obstacles.flat_map(obstacle => {
    corners = posts_round(obstacle, 12.0, 32.0)
    joined(corners + [corners[0]])
  })

  track = find_track(obstacles)
  for i in 1..obstacles.size {
    // The way through a tunnel has a step outside each mouth.
    first = track.passages[i - 1].leave + (if obstacles[i - 1].kind == :tunnel { 1 } else { 0 })
    last = track.passages[i].enter - (if obstacles[i].kind == :tunnel { 1 } else { 0 })
    (exit, entry) = (track.steps[first], track.steps[last])
    (landing, takeoff) = (onward(exit.from, exit.to, 170.0), onward(entry.to, entry.from, 170.0))
    hedges = [turn_at(obstacles, i - 1, :wrap), turn_at(obstacles, i, :backside)]
      .filter_map(turn => turn)
      .filter_map(turn => turn.chosen.map(wing => hedge(obstacles[turn.jump], wing)))
    strides = [Segment { from: exit.to, to: landing }, Segment { from: takeoff, to: entry.from }]
    if strides.any(stride => hedges.any(other => stride.meets(other))) { continue }
    plod = least_length(fences + hedges, posts, landing, takeoff) else {
      expect not hedges.is_empty()
      continue
    }

    // The last 5 cm allow for rounding the dog's points to whole centimeters.
    line = track.steps[first..last].map(step => step.to)
    expect length_of(line) <= 170.0 + plod + 170.0 + 5.0
  }
}

test "a jump that stands across a tunnel blocks the course" {
  expect find_track([tunnel_at(1000, 1000, 0), jump_at(1000, 1000, 0)]) fails Blocked { .. }
}

test "any course whose obstacles stand apart can be run" (picks: List<Pick>) {
  grid = Grid { columns: 5, rows: 3, corner: Point { x: 300, y: 300 }, across: 750, down: 800 }
  obstacles = grid.scatter(picks)
  if obstacles.is_empty() { return }
  expect find_track(obstacles).passages.size == obstacles.size
}

test "a heap of obstacles is either run or blocked at one of them" (
  heap: [(Point, Kind, Heading, Bend); 4],
) {
  obstacles = heap.map(((at, kind, heading, bend)) => Obstacle(kind, site_near(at), heading, bend))

  _ = find_track(obstacles) catch blocked { expect 1 <= blocked.number <= 4 }
}
