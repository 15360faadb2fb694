import ./rules/fixtures { stand, straight_plan }

fn advice_on_obstacles(run: Run) -> List<Advice> {
  run.flags_in_order().filter(flag => flag is :hits_obstacle(_, _)).map(flag => advise(run, flag))
}

test "if a keyframe is on a wing, she's told to move it and not to go round" {
  run = Run(straight_plan([stand(0, 300, 1400), stand(200, 500, 1110), stand(400, 700, 1400)]))
  expect advice_on_obstacles(run) == [
    Advice { problem: "Leg A–B runs into jump 1", remedy: "Move B clear of it." },
    Advice { problem: "Leg B–C runs into jump 1", remedy: "Move B clear of it." },
  ]
}

type Nearby = Int where -300 <= it <= 300

test "the advice for a leg names just the ends that she couldn't stand on" (
  from: (Nearby, Nearby),
  to: (Nearby, Nearby),
) {
  // These are in and about the tunnel, and too far from the jumps to touch them.
  ends = [from, to].map(((x, y)) => (1250 + x, 1000 + y / 3))
  if ends[0] == ends[1] { return }
  run = Run(straight_plan([stand(0, ends[0].0, ends[0].1), stand(400, ends[1].0, ends[1].1)]))
  are_on_it =
    ends.map(((x, y)) => not advice_on_obstacles(Run(straight_plan([stand(0, x, y)]))).is_empty())

  for advice in advice_on_obstacles(run) {
    expect [" A ", " B "].map(name => advice.remedy.contains(name)) == are_on_it
    expect advice.remedy.contains("round") == not are_on_it.has(true)
  }
}
