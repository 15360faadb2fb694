import ./obstacle { Bend, Heading, Kind, site_near }

fn place(kind: Kind, x: Int, y: Int, heading: Heading, bend: Bend = 0) -> Obstacle {
  Obstacle { id: 0, kind, center: Point { x, y }, heading, bend }
}

test "the dog runs straight down a straight course" {
  track = find_track([place(:jump, 500, 1000, 0), place(:tunnel, 1500, 1000, 0)])
  expect track.steps.all(step => step.to.y == 1000 and step.to.x > step.from.x)
  expect track.steps[0].from == Point { x: 100, y: 1000 }
}

type Spacing = Int where 150 <= it <= 700
type Skew = Int where -20 <= it <= 20

test "the dog never turns back on its way to an obstacle that's ahead of it, however near" (
  kinds: (Kind, Kind),
  direction: Heading,
  skews: (Skew, Skew),
  spacing: Spacing,
) {
  // The first one's exit and the second one's entry are `spacing` apart, about the ring's middle.
  (middle, forward) = (Vector { x: 1800.0, y: 1100.0 }, Vector.facing(F64(direction)))
  obstacles = [(kinds.0, skews.0, -1.0), (kinds.1, skews.1, 1.0)].map(((kind, skew, sign)) => {
    obstacle = place(kind, 1800, 1100, (direction + skew).floor_mod(360))
    offset = forward * F64(spacing) * 0.5 + Vector.facing(F64(obstacle.heading)) * obstacle.reach()
    Obstacle { ..obstacle, center: (middle + offset * sign).point() }
  })

  for step in find_track(obstacles).steps {
    expect F64(step.direction().x) * forward.x + F64(step.direction().y) * forward.y >= 0.0
  }
}

test "the dog goes round a wing to reach the back of a jump" {
  track = find_track([place(:jump, 500, 1000, 0), place(:jump, 1500, 1000, 180)])
  leap = track.steps[track.passages[1].enter]
  expect leap.from.x > 1500 > leap.to.x
}

test "the dog goes round an obstacle that isn't next" {
  track = find_track([
    place(:jump, 500, 1000, 0), place(:jump, 2500, 1000, 0), place(:tunnel, 1500, 1000, 90),
  ])
  expect track.steps[..track.passages[1].enter].any(step => (step.to.y - 1000).abs() > 250)
}

test "a jump that stands across a tunnel blocks the course" {
  expect find_track([place(:tunnel, 1000, 1000, 0), place(:jump, 1000, 1000, 0)]) fails Blocked {
    ..,
  }
}

test "any course whose obstacles stand apart can be run" (
  choices: List<(u8, Kind, Heading, Bend)>,
) {
  var sites = List.filled_by(15, i => (300 + i % 5 * 750, 300 + i / 5 * 800))
  var obstacles = List<Obstacle>()
  for (pick, kind, heading, bend) in choices {
    if sites.is_empty() { break }
    (x, y) = sites.remove(Int(pick) % sites.size)
    obstacles.push(place(kind, x, y, heading, bend))
  }

  if obstacles.is_empty() { return }
  expect find_track(obstacles).passages.size == obstacles.size
}

test "a heap of obstacles is either run or blocked at one of them" (
  heap: [(Point, Kind, Heading, Bend); 4],
) {
  obstacles = heap.map(((at, kind, heading, bend)) => Obstacle {
    id: 0,
    kind,
    center: site_near(at),
    heading,
    bend,
  })

  _ = find_track(obstacles) catch blocked { expect 1 <= blocked.number <= 4 }
}
