import ./dog { Dog }
import ./fixtures { jumps_plan }
import ./geometry { Point, Segment, joined }
import ./line { line_of }
import ./obstacle { Heading, Obstacle }
import ./survey { station }
import ./track { Passage }

fn wings_taken(dog: Dog) -> List<Text> {
  dog.roundings.map(it => "{it.turn.kind.name} {it.turn.jump + 1} {it.wing.name}")
}

test "left and right are the dog's, as it takes the jump" {
  dog = Dog(jumps_plan([(1800, 1000, 0), (1200, 600, 0)], []).obstacles, 550)
  expect wings_taken(dog) == ["wrap 1 left", "backside 2 right"]
  expect (dog.length() + 5) / 10 == 207

  // This one is taken leftward, so its right wing is the upper one.
  other = Dog(jumps_plan([(1800, 450, 0), (2400, 500, 180), (2490, 1100, 90)], []).obstacles, 550)
  expect wings_taken(other) == ["backside 2 right"]
  expect other.track.steps[other.roundings[0].step].from.y < 500
}

test "of all the crossings, a backside has the last before the jump, and a wrap the first after" {
  // The dog crosses x = 1800 above, above and below, then jumps, and crosses above, below and
  // below.
  jump = Obstacle { id: 0, kind: :jump, center: Point { x: 1800, y: 1000 }, heading: 0 }
  corners = [
    (2000, 300), (1600, 400), (2100, 500), (2100, 1300), (1600, 1300), (1600, 1000), (2000, 1000),
    (2000, 700), (1500, 700), (1500, 1500), (2000, 1600), (1500, 1700),
  ]
  steps = joined(corners.map(((x, y)) => Point { x, y }))
  track = Track([jump.shape()], steps, [Passage { enter: 5, leave: 5 }])
  backside = rounding_of(track, Turn { jump: 0, kind: :backside, line: line_of(jump) })
  wrap = rounding_of(track, Turn { jump: 0, kind: :wrap, line: line_of(jump) })
  expect (backside.step, backside.wing, wrap.step, wrap.wing) == (3, :right, 7, :left)
}

test "at any heading, a step crosses the line where a surveyor says that it does" (
  heading: Heading,
  step: Segment,
) {
  jump = Obstacle { id: 0, kind: :jump, center: Point { x: 1800, y: 1100 }, heading }
  (from, to) = (station(jump, 0.0).locate(step.from), station(jump, 0.0).locate(step.to))
  if min(from.0.abs(), to.0.abs()) < 1.0 { return }
  side = line_of(jump).side_crossed(step)
  if (from.0 > 0.0) == (to.0 > 0.0) {
    expect side is none
    return
  }

  aside = from.1 + (to.1 - from.1) * from.0 / (from.0 - to.0)
  if aside.abs() > 1.0 {
    expect side == (if aside > 0.0 { Side.right } else { Side.left })
  }
}
