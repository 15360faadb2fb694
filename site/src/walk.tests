import ./rules/fixtures {
  backside_plan, jump_at, jumps_plan, send_out_plan, stand, straight_plan, weaving_plan, with_cues,
  with_wing, wrap_plan,
}
import ./rules/plan { Speed }
import ./rules/route { Keyframe }
import ./rules/spells { spells_of }
import ./samples

// The crossings that the sheet lists with each keyframe.
fn crossings_listed(plan: Plan) -> List<List<Text>> {
  directions(plan, Run(plan)).map(direction => direction.crossings.map(note => note.text()))
}

test "left and right are the dog's, whichever way the jump faces" {
  jump = jump_at(1000, 1000, 90)
  expect place_of(Point { x: 700, y: 900 }, [jump]).text()
    == "1.0 m before and 3.0 m right of jump 1"
  expect place_of(Point { x: 1200, y: 1010 }, [jump]).text() == "2.0 m left of jump 1"
}

test "a crossing is listed with the leg that she's really on, even when she's late" {
  plan = straight_plan([stand(0, 2200, 1400), stand(100, 2200, 600), stand(400, 2300, 600)])
  expect directions(plan, Run(plan)).map(direction => direction.crossings.size) == [0, 1, 0]
}

test "a crossing that she makes while the dog is in a tunnel is listed with the leg that makes it" {
  plan = straight_plan([
    stand(0, 1700, 1300), stand(200, 1700, 1100), stand(240, 1700, 800), stand(400, 1700, 800),
  ])
  expect crossings_listed(plan) == [[], [], ["Cross in front, with the dog in tunnel 2"], []]
}

test "a dog that wraps to the back of a jump stays on her left, with no crossing" {
  run = Run(backside_plan())
  expect spells_of(run).map(spell => (spell.side, spell.to)) == [(:left, run.dog.duration())]
  expect crossings_listed(backside_plan()) == [[], [], []]
}

test "a side that holds for 0.96 s has no crossing at either end" {
  plan = weaving_plan([(100, 1300), (120, 700), (124, 700), (144, 1300)])
  expect crossings_listed(plan) == [[], [], [], [], []]
  expect Run(plan).side_at(2000) == :left
}

test "a side that holds for just a second has a crossing at each end" {
  plan = weaving_plan([(100, 1300), (120, 700), (125, 700), (145, 1300)])
  expect spells_of(Run(plan)).map(spell => spell.from) == [0, 1480, 2480]
  expect crossings_listed(plan) == [
    [],
    [],
    ["Cross in front, with the dog 17.9 m before jump 2"],
    [],
    ["Cross in front, with the dog 12.9 m before jump 2"],
  ]
}

test "of three changes of side that come 0.8 s apart, only the last is a crossing" {
  plan = weaving_plan([(100, 1300), (120, 700), (140, 1300), (160, 700)])
  expect crossings_listed(plan)
    == [[], [], [], [], ["Cross in front, with the dog 9.9 m before jump 2"]]
  expect spells_of(Run(plan)).map(spell => (spell.side, spell.from)) == [(:left, 0), (:right, 3080)]
}

test "a side that holds until the finish counts, however soon that comes" {
  plan = weaving_plan([(200, 1300), (300, 700)])
  expect spells_of(Run(plan)).map(spell => spell.from) == [0, 5320]
  expect crossings_listed(plan) == [[], [], ["Cross in front, with the dog running out"]]
}

test "Club night has a crossing of each kind" {
  expect crossings_listed(samples.club_night).flat_map(notes => notes) == [
    "Cross in front, with the dog 0.7 m before jump 6",
    "Cross behind, with the dog 2.4 m before jump 12",
  ]
}

test "on Wraps to solve she never moves, so she's told to stay put at each crossing" {
  expect crossings_listed(samples.all[2]) == [
    [
      "Stay put and change hands (crossing behind), with the dog 3.2 m before jump 4",
      "Stay put and change hands (crossing in front), with the dog 6.3 m before tunnel 5",
      "Stay put and change hands (crossing behind), with the dog 5.4 m before jump 6",
      "Stay put and change hands (crossing behind), with the dog 1.7 m before jump 7",
    ],
  ]
}

test "a crossing that ends as she arrives is listed with the leg that she ran, not with her wait" {
  // She's over the dog's line at 405 ms and stops at 408, so the next frame finds her waiting.
  plan = weaving_plan([(51, 998), (200, 998), (300, 700)])
  expect crossings_listed(plan)
    == [[], ["Cross in front, with the dog 1.9 m before jump 1"], [], []]
}

// The dog wraps to the back of jump 2 and comes home, so it changes sides wherever she stands.
fn wrapping_plan(keyframes: [Keyframe], dog_speed: Speed) -> Plan {
  var plan = jumps_plan([(500, 1000, 0), (1500, 1000, 180), (500, 600, 180)], keyframes)
  plan.dog_speed = dog_speed
  plan
}

// She's to stay put just when she's waiting in the crossing's frame and in the one before, and a
// row that tells her to stay where she is never tells her to cross.
fn expect_no_cross_while_waiting(plan: Plan) {
  run = Run(plan)
  var waits: List<(Int, Int)> = [(run.stops[run.stops.size - 1].arrives, Int.max_value())]
  for i in 1..run.stops.size {
    if plan.route.keyframes[i - 1].point == plan.route.keyframes[i].point {
      waits.push((run.stops[i - 1].arrives, run.stops[i].arrives))
    }
  }

  rows = directions(plan, run)
  notes = rows.flat_map(row => row.crossings).map(note => note.text())
  expect notes.size == run.crossings.size
  for i, crossing in run.crossings {
    frames = run.frames[crossing.made - 1..=crossing.made]
    if frames.all(frame => waits.any(((from, to)) => from <= frame.time <= to)) {
      expect notes[i].starts_with("Stay put and change hands (crossing {crossing.kind.label}), ")
    } else {
      expect notes[i].starts_with("Cross {crossing.kind.label}, ")
    }
  }

  for row in rows.filter(row => row.way == "Start here" or row.way == "Stay where you are") {
    expect not row.crossings.any(note => note.text().starts_with("Cross"))
  }
}

type Progress = Int where 1 <= it <= 400
type Spot = Int where 0 <= it <= 2

test "on any route, early or late, she's never told to cross while she's waiting" (
  moves: [(Progress, Spot); 6],
  speeds: (Speed, Speed),
) {
  // With so few spots, she often waits at one.
  keyframes = moves.map(((progress, spot)) => stand(progress, 1000, [1600, 1400, 300][spot]))
  var plan = wrapping_plan([stand(0, 1000, 1600)] + keyframes, speeds.0)
  plan.handler_speed = speeds.1
  expect_no_cross_while_waiting(plan)
}

test "nor is she if a wait begins or ends on the crossing's frame, or just beside it" {
  // From (1000, 1600), the crossing comes at a progress of about 190. At 674 cm/s that's just on
  // its frame, and at 550 cm/s a progress of 189 is just on the frame before.
  (progress, dog_speed) = (each(188..=191), each(500, 550, 674))
  for (before, after) in [(1590, 1600), (1600, 1590)] {
    keyframes = [stand(0, 1000, before), stand(progress, 1000, 1600), stand(250, 1000, after)]
    expect_no_cross_while_waiting(wrapping_plan(keyframes, dog_speed))
  }
}

fn turns_listed(plan: Plan) -> List<Text> { turns(Run(plan)).map(line => line.text()) }

test "each turn is listed with the wing that the dog takes, and the signal that's in time" {
  expect turns_listed(wrap_plan([])) == ["Jump 1: wrap by the left wing, with no signal in time"]
  expect turns_listed(with_cues(wrap_plan([]), [(45, :turn_in)]))
    == ["Jump 1: wrap by the left wing, on signal B"]
  expect turns_listed(with_cues(with_wing(wrap_plan([]), 1, :wrap, :right), [(70, :turn_in)]))
    == ["Jump 1: wrap by the right wing, with no signal in time"]
  expect turns_listed(with_cues(send_out_plan(2490), [(120, :send_out)]))
    == ["Jump 2: backside by the right wing, on signal B"]
}

test "a turn's flag is listed with the leg that she's on as the dog commits" {
  plan = with_cues(wrap_plan([]), [(30, :go_on), (60, :go_on), (90, :turn_in)])
  expect directions(plan, Run(plan))
      .map(direction => direction.warnings.map(it => it.problem.text()))
    == [[], [], ["Signal D is 1.6 m too late for the wrap at jump 1"], []]
}

expect [5.0, -30.0, 90.0, -170.0].map(steering)
  == ["Straight on", "Bear left", "Turn right", "Turn back left"]
