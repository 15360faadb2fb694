import ./rules/fixtures { stand, straight_plan }

test "left and right are the dog's, whichever way the jump faces" {
  jump = Obstacle { id: 0, kind: :jump, center: Point { x: 1000, y: 1000 }, heading: 90 }
  expect place_of(Point { x: 700, y: 900 }, [jump]) == "1.0 m before and 3.0 m right of jump 1"
  expect place_of(Point { x: 1200, y: 1010 }, [jump]) == "2.0 m left of jump 1"
}

test "a crossing is listed with the leg that she's really on, even when she's late" {
  plan = straight_plan([stand(0, 2200, 1400), stand(100, 2200, 600), stand(400, 2300, 600)])
  expect directions(plan, Run(plan)).map(direction => direction.crossings.size) == [0, 1, 0]
}

test "a crossing that she makes while the dog is in a tunnel is listed with the leg that makes it" {
  plan = straight_plan([
    stand(0, 1700, 1300), stand(200, 1700, 1100), stand(240, 1700, 800), stand(400, 1700, 800),
  ])
  expect directions(plan, Run(plan)).map(direction => direction.crossings)
    == [[], [], ["Cross in front, with the dog in tunnel 2"], []]
}

expect [5.0, -30.0, 90.0, -170.0].map(turn_name)
  == ["Straight on", "Bear left", "Turn right", "Turn back left"]
