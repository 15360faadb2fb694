import ./rules/fixtures { stand, straight_plan }

fn advice_on_obstacles(run: Run) -> List<Advice> {
  run.flags_in_order().filter(flag => flag is :hits_obstacle(_, _)).map(flag => advise(run, flag))
}

test "if a keyframe is on a wing, she's told to move it and not to go round" {
  run = Run(straight_plan([stand(0, 300, 1400), stand(200, 500, 1110), stand(400, 700, 1400)]))
  expect advice_on_obstacles(run) == [
    Advice { problem: "Leg A–B runs into jump 1", remedy: "Move B clear of it." },
    Advice { problem: "Leg B–C runs into jump 1", remedy: "Move B clear of it." },
  ]
}
