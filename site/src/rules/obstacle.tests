const middle: Site = Point { x: 1000, y: 1000 }

test "a straight tunnel is five meters long" {
  tunnel = Obstacle(:tunnel, middle, 90)
  expect tunnel.spine() == [Point { x: 1000, y: 750 }, Point { x: 1000, y: 1250 }]
}

test "a tunnel that's bent right round is half a circle" {
  // Five meters of arc make a radius of 159 cm.
  spine = Obstacle(:tunnel, middle, 0, 180).spine()
  expect spine.first() == Point { x: 841, y: 1159 }
  expect spine.last() == Point { x: 1159, y: 1159 }
}

test "the number stands on the side that the dog has to come from" (
  kind: Kind,
  heading: Heading,
  bend: Bend,
  at: Point,
) {
  obstacle = Obstacle(kind, site_near(at), heading, bend)
  expect obstacle.shape().entry.side_of(obstacle.marker()) == 1
}

// Each call of `shape` also checks its claim against the survey.
test "every obstacle has its true outline, and its number stands before its entry" {
  for heading in 0..360 {
    jump = Obstacle(:jump, middle, heading, heading - 180)
    expect jump.shape().entry.side_of(jump.marker()) == 1
    for bend in -180..=180 {
      tunnel = Obstacle { ..jump, kind: :tunnel, bend }
      expect tunnel.shape().entry.side_of(tunnel.marker()) == 1
    }
  }
}

test "the fence cuts nothing off an obstacle that's in a corner of the ring" (
  kind: Kind,
  heading: Heading,
  bend: Bend,
) {
  for corner in [Point { x: 0, y: 0 }, Point { x: ring_width, y: ring_height }] {
    obstacle = Obstacle(kind, site_near(corner), heading, bend)
    expect survey.is_outline_of(obstacle, obstacle.shape())
  }
}

test "flipping swaps the ends and moves nothing" (kind: Kind, heading: Heading, bend: Bend) {
  var obstacle = Obstacle(kind, middle, heading, bend)
  before = obstacle.spine()
  obstacle.flip()
  for i, point in obstacle.spine().reversed() { expect point.distance(before[i]) <= 1 }
}

expect heading_near(-92.0) == 270
expect heading_near(359.0) == 0
