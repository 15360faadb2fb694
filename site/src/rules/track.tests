import ./fixtures { jump_at }
import ./geometry { Across, Down, Point, joined }

// Two jumps in a row, to be taken from left to right.
const shapes = [jump_at(1000, 1000, 0).shape(), jump_at(2000, 1000, 0).shape()]

// Proposes a line that takes the jumps on the steps `first` and `second`.
fn propose(corners: [(Across, Down)], first: Size, second: Size) -> Track {
  steps = joined(corners.map(((x, y)) => Point { x, y }))
  Track(shapes, steps, [first, second].map(step => Passage { enter: step, leave: step }))
}

test "a line over both jumps is a track" {
  expect propose([(500, 1000), (1500, 1000), (2500, 1000)], 0, 1).steps.size == 2
}

test "running past a jump is refused" {
  expect propose([(500, 1000), (1500, 1000), (2500, 2000)], 0, 1) fails Blocked { number: 2 }
}

test "taking a jump from the back is refused" {
  expect propose(
    [(500, 1000), (1500, 1000), (2000, 500), (2500, 1000), (1800, 1000)],
    0,
    3,
  ) fails Blocked { number: 2 }
}

test "taking the jumps out of order is refused" {
  expect propose(
    [(1800, 1000), (2500, 1000), (1500, 0), (500, 1000), (1500, 1000)],
    3,
    0,
  ) fails Blocked { number: 2 }
}

test "going back over a jump is refused" {
  expect propose([(500, 1000), (1500, 1000), (2500, 1000), (1800, 1020)], 0, 1) fails Blocked {
    number: 2,
  }
}

test "running into a wing is refused" {
  expect propose([(500, 1000), (1500, 1000), (2500, 1000), (1500, 1200)], 0, 1) fails Blocked {
    number: 2,
  }
}
