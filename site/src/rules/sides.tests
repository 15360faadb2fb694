import ./dog { Pose }
import ./geometry { Offset, Point }

// The dog faces right, so a handler who's further down the page has it on her left.
fn handler_at(ahead: Int, below: Int, is_in_tunnel: Bool = false) -> Frame {
  dog = Pose { point: Point { x: 1000, y: 1000 }, heading: Offset { x: 60, y: 0 }, is_in_tunnel }
  Frame { dog, handler: Point { x: 1000 + ahead, y: 1000 + below } }
}

fn crossings(frames: [Frame]) -> List<Crossing> { crossings_of(frames, sides_of(frames)) }

test "passing the dog's nose is a crossing in front, and passing its tail is one behind" {
  frames = [(300, 200), (300, 0), (300, -200), (-300, -200), (-300, 0), (-300, 200)]
  expect crossings(frames.map(((ahead, below)) => handler_at(ahead, below))) == [
    Crossing { made: 2, frame: 2, kind: :in_front, side: :right },
    Crossing { made: 5, frame: 5, kind: :behind, side: :left },
  ]
}

test "drifting just over the dog's line and back isn't a crossing" {
  expect crossings([handler_at(300, 200), handler_at(300, -60), handler_at(300, 200)]).is_empty()
}

test "someone who starts straight ahead has no side until she picks one" {
  frames = [handler_at(300, 0), handler_at(300, -200)]
  expect sides_of(frames) == [none, :right] and crossings(frames).is_empty()
}

test "a change of side during a tunnel shows when the dog comes out, and is named where she made it" {
  frames = [handler_at(0, 200), handler_at(-300, -200, is_in_tunnel: true), handler_at(300, -200)]
  expect crossings(frames) == [Crossing { made: 1, frame: 2, kind: :behind, side: :right }]
}

test "a long lead-out has a side, if she's well off the dog's line" {
  expect sides_of([handler_at(1600, 200), handler_at(1600, 201)]) == [none, :left]
}
