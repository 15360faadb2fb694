import ./rules/fixtures { backside_plan, stand, straight_plan, weaving_plan }
import ./samples

// The crossings that the sheet lists with each keyframe.
fn crossings_listed(plan: Plan) -> List<List<Text>> {
  directions(plan, Run(plan)).map(direction => direction.crossings)
}

test "left and right are the dog's, whichever way the jump faces" {
  jump = Obstacle { id: 0, kind: :jump, center: Point { x: 1000, y: 1000 }, heading: 90 }
  expect place_of(Point { x: 700, y: 900 }, [jump]) == "1.0 m before and 3.0 m right of jump 1"
  expect place_of(Point { x: 1200, y: 1010 }, [jump]) == "2.0 m left of jump 1"
}

test "a crossing is listed with the leg that she's really on, even when she's late" {
  plan = straight_plan([stand(0, 2200, 1400), stand(100, 2200, 600), stand(400, 2300, 600)])
  expect directions(plan, Run(plan)).map(direction => direction.crossings.size) == [0, 1, 0]
}

test "a crossing that she makes while the dog is in a tunnel is listed with the leg that makes it" {
  plan = straight_plan([
    stand(0, 1700, 1300), stand(200, 1700, 1100), stand(240, 1700, 800), stand(400, 1700, 800),
  ])
  expect directions(plan, Run(plan)).map(direction => direction.crossings)
    == [[], [], ["Cross in front, with the dog in tunnel 2"], []]
}

test "a dog that wraps to the back of a jump stays on her left, with no crossing" {
  run = Run(backside_plan())
  expect run.spells().map(spell => (spell.side, spell.to)) == [(:left, run.dog.duration())]
  expect crossings_listed(backside_plan()) == [[], [], []]
}

test "a side that holds for 0.96 s has no crossing at either end" {
  plan = weaving_plan([(100, 1300), (120, 700), (124, 700), (144, 1300)])
  expect crossings_listed(plan) == [[], [], [], [], []]
  expect Run(plan).side_at(2000) == :left
}

test "a side that holds for just a second has a crossing at each end" {
  plan = weaving_plan([(100, 1300), (120, 700), (125, 700), (145, 1300)])
  expect Run(plan).spells().map(spell => spell.from) == [0, 1480, 2480]
  expect crossings_listed(plan) == [
    [],
    [],
    ["Cross in front, with the dog 17.9 m before jump 2"],
    [],
    ["Cross in front, with the dog 12.9 m before jump 2"],
  ]
}

test "of three changes of side that come 0.8 s apart, only the last is a crossing" {
  plan = weaving_plan([(100, 1300), (120, 700), (140, 1300), (160, 700)])
  expect crossings_listed(plan)
    == [[], [], [], [], ["Cross in front, with the dog 9.9 m before jump 2"]]
  expect Run(plan).spells().map(spell => (spell.side, spell.from)) == [(:left, 0), (:right, 3080)]
}

test "a side that holds until the finish counts, however soon that comes" {
  plan = weaving_plan([(200, 1300), (300, 700)])
  expect Run(plan).spells().map(spell => spell.from) == [0, 5320]
  expect crossings_listed(plan) == [[], [], ["Cross in front, with the dog running out"]]
}

test "Club night has a crossing of each kind" {
  expect crossings_listed(samples.club_night).flat_map(notes => notes) == [
    "Cross in front, with the dog 0.7 m before jump 6",
    "Cross behind, with the dog 2.4 m before jump 12",
  ]
}

test "on Wraps to solve she never moves, so she's told to stay put at each crossing" {
  expect crossings_listed(samples.all[2]) == [
    [
      "Stay put and change hands (crossing behind), with the dog 3.2 m before jump 4",
      "Stay put and change hands (crossing in front), with the dog 6.3 m before tunnel 5",
      "Stay put and change hands (crossing behind), with the dog 5.4 m before jump 6",
      "Stay put and change hands (crossing behind), with the dog 1.7 m before jump 7",
    ],
  ]
}

test "a crossing that ends as she arrives is listed with the leg that she ran, not with her wait" {
  // She's over the dog's line at 405 ms and stops at 408, so the next frame finds her waiting.
  plan = weaving_plan([(51, 998), (200, 998), (300, 700)])
  expect crossings_listed(plan)
    == [[], ["Cross in front, with the dog 1.9 m before jump 1"], [], []]
}

expect [5.0, -30.0, 90.0, -170.0].map(turn_name)
  == ["Straight on", "Bear left", "Turn right", "Turn back left"]
