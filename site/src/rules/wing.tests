import ./dog { Dog }
import ./fixtures { jump_at, jumps_plan, pocket_plan, with_wing, wrap_plan }
import ./geometry { Point, Segment, joined }
import ./line { line_of }
import ./obstacle { Heading, Obstacle }
import ./plan { Plan }
import ./scatter { Grid, Nudge, Pick, nudged, with_wings }
import ./survey { crossings_surveyed, station }
import ./track { Passage }

fn dog_for(plan: Plan) -> Dog { Dog(plan.obstacles, plan.dog_speed) }

fn wings_taken(dog: Dog) -> List<Text> {
  dog.roundings.map(it => "{it.turn.kind.name} {it.turn.jump + 1} {it.wing.name}")
}

test "left and right are the dog's, as it takes the jump" {
  dog = Dog(jumps_plan([(1800, 1000, 0), (1200, 600, 0)], []).obstacles, 550)
  expect wings_taken(dog) == ["wrap 1 left", "backside 2 right"]
  expect (dog.length() + 5) / 10 == 207

  // This one is taken leftward, so its right wing is the upper one.
  other = Dog(jumps_plan([(1800, 450, 0), (2400, 500, 180), (2490, 1100, 90)], []).obstacles, 550)
  expect wings_taken(other) == ["backside 2 right"]
  expect other.track.steps[other.roundings[0].step].from.y < 500
}

test "of all the crossings, a backside has the last before the jump, and a wrap the first after" {
  // The dog crosses x = 1800 above, above and below, then jumps, and crosses above, below and
  // below.
  jump = jump_at(1800, 1000, 0)
  corners = [
    (2000, 300), (1600, 400), (2100, 500), (2100, 1300), (1600, 1300), (1600, 1000), (2000, 1000),
    (2000, 700), (1500, 700), (1500, 1500), (2000, 1600), (1500, 1700),
  ]
  steps = joined(corners.map(((x, y)) => Point { x, y }))
  track = Track([jump.shape()], steps, [Passage { enter: 5, leave: 5 }])
  backside = rounding_of(track, Turn { jump: 0, kind: :backside, line: line_of(jump) })
  wrap = rounding_of(track, Turn { jump: 0, kind: :wrap, line: line_of(jump) })
  expect (backside.step, backside.wing, wrap.step, wrap.wing) == (3, :right, 7, :left)
}

test "at any heading, a step crosses the line where a surveyor says that it does" (
  heading: Heading,
  step: Segment,
) {
  jump = jump_at(1800, 1100, heading)
  (from, to) = (station(jump, 0.0).locate(step.from), station(jump, 0.0).locate(step.to))
  if min(from.0.abs(), to.0.abs()) < 1.0 { return }
  side = line_of(jump).side_crossed(step)
  [aside] = crossings_surveyed(jump, [step]) else {
    expect side is none
    return
  }

  if aside.abs() > 1.0 {
    expect side == (if aside > 0.0 { Side.right } else { Side.left })
  }
}

// How far down the ring the dog is, each time that it runs leftward over this x.
fn passes_leftward(dog: Dog, x: Int) -> List<Int> {
  dog.track.steps.filter(step => step.from.x > x >= step.to.x).map(step => Int(step.to.y))
}

test "the dog comes back by the wing that she chose, and leans its leap toward it" {
  [shorter, left, right] = [none, some(Side.left), some(Side.right)].map(
    wing => dog_for(with_wing(wrap_plan([]), 1, :wrap, wing))
  ) else panic("there are three")
  expect (shorter.length() + 5) / 10 == 175 and left.track.steps == shorter.track.steps
  expect passes_leftward(left, 1800).map(y => y < 880) == [true]
  expect passes_leftward(right, 1800).map(y => y > 1120) == [true]
  expect right.duration() > left.duration()
  expect [left, right].map(dog => dog.track.steps[dog.track.passages[0].enter].direction().y.sign())
    == [-1, 1]
}

test "with the next jump straight behind, the two wings give mirror images" {
  plan = jumps_plan([(1800, 1000, 0), (1000, 1000, 180)], [])
  (left, right) =
    (dog_for(with_wing(plan, 1, :wrap, :left)), dog_for(with_wing(plan, 1, :wrap, :right)))
  expect left.track.steps.map(step => (Int(step.to.x), 2000 - step.to.y))
    == right.track.steps.map(step => (Int(step.to.x), Int(step.to.y)))
  expect left.duration() == right.duration()
}

test "from a wrap to a backside, the dog goes round just the two wings that she chose" {
  (first, second) = (each(Side.left, Side.right), each(Side.left, Side.right))
  plan = jumps_plan([(1800, 1000, 0), (1200, 600, 0)], [])
  dog = dog_for(with_wing(with_wing(plan, 1, :wrap, first), 2, :backside, second))
  expect passes_leftward(dog, 1800).map(y => y < 1000) == [first == :left]
  expect passes_leftward(dog, 1200).map(y => y < 600) == [second == :left]
  expect (dog.track.steps[dog.track.passages[1].enter].direction().y > 0) == (second == :left)
}

test "once it's round her wing, the dog may pass the other one" {
  // Jump 2's takeoff is beyond jump 1's line, on the left.
  dog = dog_for(with_wing(jumps_plan([(1800, 1400, 0), (1700, 500, 180)], []), 1, :wrap, :right))
  expect passes_leftward(dog, 1800).map(y => y > 1400) == [true, false]
}

test "a wing that's shut in blocks the course at its own jump" {
  expect wings_taken(dog_for(pocket_plan()))[0] == "wrap 1 left"
  expect wings_taken(dog_for(with_wing(pocket_plan(), 1, :wrap, :left)))[0] == "wrap 1 left"
  expect dog_for(with_wing(pocket_plan(), 1, :wrap, :right)) fails Blocked { number: 1 }

  // Taken the other way after a jump behind it, it's a backside with its left wing shut in.
  var plan = pocket_plan()
  plan.change_obstacle(0, jump => jump.flip())
  plan.renumber(1, 0)
  expect wings_taken(dog_for(with_wing(plan, 2, :backside, :right))).has("backside 2 right")
  expect dog_for(with_wing(plan, 2, :backside, :left)) fails Blocked { number: 2 }
}

test "a track that goes round the other wing is refused" {
  dog = dog_for(wrap_plan([]))
  turn = Turn { ..dog.roundings[0].turn, chosen: :right }
  expect rounding_of(dog.track, turn) fails Blocked { number: 1 }
}

test "on any open course, every choice has a run that goes round its wing, or has no effect" (
  picks: [Pick; 4],
  nudges: [(Nudge, Nudge); 4],
  wings: [(Side?, Side?); 4],
) {
  grid = Grid { columns: 4, rows: 3, corner: Point { x: 600, y: 400 }, across: 800, down: 700 }
  var obstacles = with_wings(nudged(grid.scatter(picks), nudges), wings)

  // The course has one tunnel at most.
  for i in 1..obstacles.size {
    if obstacles[..i].any(earlier => earlier.kind == :tunnel) { obstacles[i].kind = :jump }
  }

  dog = Dog(obstacles, 550)
  (steps, passages) = (dog.track.steps, dog.track.passages)
  var in_effect =
    obstacles.map(obstacle => Obstacle { ..obstacle, backside_wing: none, wrap_wing: none })
  for rounding in dog.roundings {
    (i, jump) = (rounding.turn.jump, obstacles[rounding.turn.jump])
    (chosen, asides) = if rounding.turn.kind == :wrap {
      in_effect[i].wrap_wing = jump.wrap_wing
      (
        jump.wrap_wing,
        crossings_surveyed(jump, steps[passages[i].leave + 1..passages[i + 1].enter]),
      )
    } else {
      in_effect[i].backside_wing = jump.backside_wing
      (
        jump.backside_wing,
        crossings_surveyed(jump, steps[passages[i - 1].leave + 1..passages[i].enter]).reversed(),
      )
    }

    wing = if asides[0] > 0.0 { Side.right } else { Side.left }
    expect rounding.wing == wing and asides[0].abs() > 120.0
    if chosen is none { continue }

    // It passes that wing an odd number of times, so it doesn't just dip over the line there.
    expect chosen == wing and asides.count(aside => (aside > 0.0) == (wing == :right)) % 2 == 1
  }

  expect Dog(in_effect, 550).track.steps == steps
}
