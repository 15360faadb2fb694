import ./dog { Pose }
import ./fixtures { weaving_plan }
import ./geometry { Offset, Point }
import ./plan { Speed }
import ./run { Run }
import ./spells { Spell, spells_of }

// The dog faces right, so a handler who's further down the page has it on her left.
fn handler_at(ahead: Int, below: Int, is_in_tunnel: Bool = false) -> Frame {
  dog = Pose { point: Point { x: 1000, y: 1000 }, heading: Offset { x: 60, y: 0 }, is_in_tunnel }
  Frame { time: 0, dog, handler: Point { x: 1000 + ahead, y: 1000 + below } }
}

// These frames come a second apart, so that every side lasts long enough to count.
fn crossings(moments: [Frame]) -> List<Crossing> {
  frames = List.filled_by(moments.size, i => Frame { ..moments[i], time: 1000 * i })
  crossings_of(frames, sides_of(frames))
}

// Each moment is a time, and how far below the dog's line she is then.
fn sides_at(moments: [(Int, Int)]) -> List<Side?> {
  sides_of(moments.map(((time, below)) => Frame { ..handler_at(300, below), time }))
}

test "passing the dog's nose is a crossing in front, and passing its tail is one behind" {
  frames = [(300, 200), (300, 0), (300, -200), (-300, -200), (-300, 0), (-300, 200)]
  (first, second) = (Point { x: 1300, y: 800 }, Point { x: 700, y: 1200 })
  expect crossings(frames.map(((ahead, below)) => handler_at(ahead, below))) == [
    Crossing { made: 2, frame: 2, kind: :in_front, side: :right, time: 2000, place: first },
    Crossing { made: 5, frame: 5, kind: :behind, side: :left, time: 5000, place: second },
  ]
}

test "drifting just over the dog's line and back isn't a crossing" {
  expect crossings([handler_at(300, 200), handler_at(300, -60), handler_at(300, 200)]).is_empty()
}

test "someone who starts straight ahead has no side until she picks one" {
  frames = [handler_at(300, 0), handler_at(300, -200)]
  expect sides_of(frames) == [none, :right] and crossings(frames).is_empty()
}

test "a change of side during a tunnel shows when the dog comes out, and is named where she made it" {
  frames = [handler_at(0, 200), handler_at(-300, -200, is_in_tunnel: true), handler_at(300, -200)]
  place = Point { x: 700, y: 800 }
  expect crossings(frames)
    == [Crossing { made: 1, frame: 2, kind: :behind, side: :right, time: 1000, place }]
}

test "a long lead-out has a side, if she's well off the dog's line" {
  expect sides_of([handler_at(1600, 200), handler_at(1600, 201)]) == [none, :left]
}

test "the first side counts, however short it is" {
  expect sides_at([(0, 0), (20, -200), (40, 200)]) == [none, :right, :left]
}

test "a side goes on holding while she's in line with the dog" {
  expect sides_at([(0, 200), (20, -200), (40, 0), (1020, 200)]) == [:left, :right, :right, :left]
}

test "a side that ends in the last frame is timed to the finish, which may come early" {
  expect sides_at([(0, 200), (20, -200), (1000, -200), (1019, 200)]).all(side => side == :left)
}

// A slow model of the rule that a side has to hold for a second. First find each spell of the side
// that was last clear. Then keep the first, the last and those of a full second, and let the
// earlier side carry on through the rest.
fn spells_that_count(run: Run) -> List<Spell> {
  finish = run.dog.duration()
  var found = List<Spell>()
  for i, frame in run.frames {
    side = clear_side(frame) else continue
    if found.last()?.side == side { continue }
    from = min(20 * i, finish)
    if edit found.last() is some(last) { last.to = from }
    found.push(Spell { side, from, to: finish })
  }

  var kept = List<Spell>()
  for i, spell in found {
    counts = i == 0 or i == found.size - 1 or spell.to - spell.from >= 1000
    if counts and kept.last()?.side != spell.side {
      kept.push(spell)
    } else if edit kept.last() is some(last) {
      last.to = spell.to
    }
  }

  kept
}

type Stint = Int where 1 <= it <= 50
type Lane = Int where 0 <= it <= 4

test "however she weaves, she's shown just the sides that count" (
  stints: [(Stint, Lane); 10],
  dog_speed: Speed,
) {
  var moves = List<(Int, Int)>(), progress = 0
  for (stint, lane) in stints {
    progress = min(progress + stint, 300)
    moves.push((progress, [700, 1300, 750, 1250, 1000][lane]))
  }

  var plan = weaving_plan(moves)
  plan.dog_speed = dog_speed
  run = Run(plan)
  expect spells_of(run) == spells_that_count(run)
}
