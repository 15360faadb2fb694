// The first rule: the dog takes every obstacle once, in numbered order and from its marked side.
// Any code may propose a line for the dog, but only one that keeps the rule can become a Track.
import ./geometry { Point, Segment, is_part_way, offside, touch }
import ./obstacle { Shape }

// The steps of a track on which the dog goes into an obstacle, and comes out of it.
pub data Passage { enter: Size, leave: Size }

// There's no clean way through the obstacle that has this number.
pub data Blocked { number: Int }

// `shapes` and `passages` have an item for each obstacle, in numbered order.
pub type Track {
  pub readonly shapes: List<Shape>,
  pub readonly steps: List<Segment>,
  pub readonly passages: List<Passage>,
}
  // The line is unbroken, so the dog can't skip over anything.
  claim every i in 1..@steps.size { @steps[i - 1].to == @steps[i].from }
  // It goes in at the marked side of every obstacle, and then out at the other, just once.
  claim @passages.size == @shapes.size
  claim every i, passage in @passages {
    passage.enter <= passage.leave
      and passes_once(@steps, @shapes[i].entry, passage.enter)
      and passes_once(@steps, @shapes[i].exit, passage.leave)
  }
  // It's out of each obstacle before it goes into the next.
  claim every i in 1..@passages.size { @passages[i - 1].leave < @passages[i].enter }
  // The dog is never sent into a wing, or the side of a tunnel.
  claim every shape in @shapes {
    every wall in shape.walls {
      every step in @steps { not touch(step, wall) }
    }
  }

// Step `at` goes from the gate's marked side to its other side, and no other step touches it.
spec fn passes_once(steps: [Segment], gate: Segment, at: Int) -> Bool {
  0 <= at < steps.size
    and offside(gate, steps[at].from) > 0
    and offside(gate, steps[at].to) < 0
    and every i, step in steps { touch(step, gate) == (i == at) }
}

spec fn takes_cleanly(steps: [Segment], shape: Shape, passage: Passage) -> Bool {
  passage.enter <= passage.leave
    and passes_once(steps, shape.entry, passage.enter)
    and passes_once(steps, shape.exit, passage.leave)
    and every wall in shape.walls {
      every step in steps { not touch(step, wall) }
    }
}

// How far it is along the track to the start of a step. Each step is measured to the nearest
// centimeter.
pub spec fn Track.length_before(self, step: Int) -> Int {
  require 0 <= step <= @steps.size

  @steps[..step].sum(earlier => earlier.from.distance(earlier.to))
}

// The point is this far along the track, or at the nearer end if the track doesn't go so far.
pub spec fn Track.reaches(self, point: Point, distance: Int) -> Bool {
  any i, step in @steps {
    @is_on_step(i, distance)
      and is_part_way(
        step,
        distance - @length_before(i),
        @length_before(i + 1) - @length_before(i),
        point,
      )
  }
}

pub spec fn Track.is_on_step(self, step: Int, distance: Int) -> Bool {
  0 <= step < @steps.size
    and (@length_before(step) <= distance or step == 0)
    and (distance < @length_before(step + 1) or step == @steps.size - 1)
}

pub fn Track.new(
  take shapes: List<Shape>,
  take steps: List<Segment>,
  take passages: List<Passage>,
) -> Track {
  require passages.size == shapes.size
  require every i in 1..steps.size { steps[i - 1].to == steps[i].from }
  claim if succeeds {
    result.shapes == old shapes and result.steps == old steps and result.passages == old passages
  }

  // No line that keeps the rule is refused.
  claim if fails {
    any i in 0..(old passages).size {
      not takes_cleanly(old steps, (old shapes)[i], (old passages)[i])
        or (i > 0 and (old passages)[i - 1].leave >= (old passages)[i].enter)
    }
  }

  for i, passage in passages {
    is_in_turn = i == 0 or passages[i - 1].leave < passage.enter
    if not (is_in_turn and is_clean(steps, shapes[i], passage)) { fail Blocked { number: i + 1 } }
  }

  Track { shapes, steps, passages }
}

fn is_clean(steps: [Segment], shape: Shape, passage: Passage) -> Bool {
  claim result == takes_cleanly(steps, shape, passage)

  passage.enter <= passage.leave
    and is_only_pass(steps, shape.entry, passage.enter)
    and is_only_pass(steps, shape.exit, passage.leave)
    and shape.walls.all(wall => steps.all(step => not step.meets(wall)))
}

fn is_only_pass(steps: [Segment], gate: Segment, at: Size) -> Bool {
  claim result == passes_once(steps, gate, at)

  pass = steps.get(at) else return false
  for i, step in steps {
    invariant every j in 0..i { touch(steps[j], gate) == (j == at) }

    if step.meets(gate) != (i == at) { return false }
  }

  gate.side_of(pass.from) == 1 and gate.side_of(pass.to) == -1
}
