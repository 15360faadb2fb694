import ./rules/fixtures {
  jumps_plan, send_out_plan, stand, straight_plan, with_cues, with_wing, wrap_plan,
}
import ./rules/plan { Plan }
import ./rules/route { Side }
import ./samples

fn advice_on_obstacles(run: Run) -> List<Advice> {
  run.flags_in_order().filter(flag => flag is :hits_obstacle(_, _)).map(flag => advise(run, flag))
}

test "if a keyframe is on a wing, she's told to move it and not to go round" {
  run = Run(straight_plan([stand(0, 300, 1400), stand(200, 500, 1110), stand(400, 700, 1400)]))
  expect advice_on_obstacles(run) == ["Leg A–B", "Leg B–C"].map(leg => Advice {
    problem: Phrase { before: "{leg} runs into ", name: "jump 1" },
    remedy: "Move B clear of it.",
  })
}

type Nearby = Int where -300 <= it <= 300

test "the advice for a leg names just the ends that she couldn't stand on" (
  from: (Nearby, Nearby),
  to: (Nearby, Nearby),
) {
  // These are in and about the tunnel, and too far from the jumps to touch them.
  ends = [from, to].map(((x, y)) => (1250 + x, 1000 + y / 3))
  if ends[0] == ends[1] { return }
  run = Run(straight_plan([stand(0, ends[0].0, ends[0].1), stand(400, ends[1].0, ends[1].1)]))
  are_on_it =
    ends.map(((x, y)) => not advice_on_obstacles(Run(straight_plan([stand(0, x, y)]))).is_empty())

  for advice in advice_on_obstacles(run) {
    expect [" A ", " B "].map(name => advice.remedy.contains(name)) == are_on_it
    expect advice.remedy.contains("round") == not are_on_it.has(true)
  }
}

fn problems(plan: Plan) -> List<Text> {
  run = Run(plan)
  run.flags_in_order().map(flag => advise(run, flag).problem.text())
}

const unsignaled_wrap = "The wrap at jump 1 has no signal that counts"

test "a wrap is flagged unless it's signaled before the dog commits" {
  expect problems(wrap_plan([])) == [unsignaled_wrap]
  expect problems(with_cues(wrap_plan([]), [(45, :turn_in)])).is_empty()

  var plan = with_cues(wrap_plan([]), [(70, :turn_in)])
  expect problems(plan) == ["Signal B is 0.8 m too late for the wrap at jump 1"]
  expect Run(plan).verdicts[1] == :counts
  plan.commit_distance = 100
  expect problems(plan).is_empty()

  expect problems(with_cues(wrap_plan([]), [(100, :slow_down)]))
    == ["Signal B is 2.0 m too late for the wrap at jump 1"]
}

test "a signal doesn't fit if it's past the bar, the wrong one, or out of view" {
  expect problems(with_cues(wrap_plan([]), [(101, :turn_in)])) == [unsignaled_wrap]
  expect problems(with_cues(wrap_plan([]), [(45, :go_on)])) == [unsignaled_wrap]
  expect problems(with_cues(wrap_plan([stand(0, 1000, 1400)]), [(45, :turn_in)]))
    == ["Signal B is out of the dog's view", unsignaled_wrap]
}

test "a backside's signal is measured to the jump's line, and not to its bar" {
  expect problems(with_cues(send_out_plan(2490), [(120, :send_out)])).is_empty()
  plan = with_cues(send_out_plan(2490), [(160, :send_out)])

  // The dog is 3.8 m from the bar by then, but only 0.6 m from the line, where it needs 2 m.
  expect problems(plan) == ["Signal B is 1.4 m too late for the backside at jump 2"]
  dog = Run(plan).dog
  expect words.meters(dog.distance_to_progress(200) - dog.distance_to_progress(160)) == "3.8 m"

  expect problems(send_out_plan(2500)) == [
    "The backside at jump 2 has no signal that counts",
    "The wrap at jump 2 has no signal that counts",
  ]
}

test "the remedy names the signals that fit, or says that there's no room for one" {
  run = Run(send_out_plan(2500))
  expect run.flags_in_order().map(flag => "{advise(run, flag).remedy.cut_text(" in the").0}")
    == ["Give “Send out”", "Give “Turn to me” or “Slow down”"]

  // Jump 2 is a wrap, three meters after jump 1.
  var plan = jumps_plan([(1500, 1000, 0), (1800, 1000, 0), (1200, 400, 180)], [])
  plan.commit_distance = 400
  tight = Run(plan)
  expect advise(tight, tight.flags[0]).remedy.contains("before there's room for a signal")
}

test "of the samples, only Wraps to solve has turns, and they all keep their lines" {
  runs = samples.all.map(plan => Run(plan))
  expect runs.map(run => (run.dog.roundings.size, run.dog.length()))
    == [(0, 9409), (0, 5620), (3, 10287)]
  expect runs[0].flags == [:too_fast(4)] and runs[1].flags.is_empty()
  expect problems(samples.all[2]) == [
    "The backside at jump 4 has no signal that counts",
    "The backside at jump 7 has no signal that counts",
    "The wrap at jump 10 has no signal that counts",
  ]
}

// Jump 1 is taken downward and jump 2 upward, and she stands below them.
fn u_turn(second: (Int, Int), her_y: Int) -> Plan {
  var plan = jumps_plan([(1000, 1000, 90), (second.0, second.1, 270)], [stand(0, 1500, her_y)])
  (plan.dog_speed, plan.handler_speed) = (500, 400)
  plan
}

test "a plain U-turn is no turn, and a wing that was chosen for it does nothing" {
  for wing in [none, some(Side.left), some(Side.right)] {
    run = Run(with_wing(u_turn((2000, 1110), 1500), 2, :backside, wing))
    expect run.rulings.is_empty() and run.flags.is_empty()
    expect words.seconds(run.dog.duration()) == "3.94 s"
  }
}

test "from 2.5 m beyond the line it's a backside, which a signal can clear" {
  expect problems(u_turn((1600, 1250), 1800))
    == ["The backside at jump 2 has no signal that counts"]
  expect problems(with_cues(u_turn((1600, 1250), 1800), [(110, :send_out)])).is_empty()
  shallower = Run(u_turn((1600, 1249), 1800))
  expect shallower.rulings.is_empty() and shallower.flags.is_empty()
}

test "if the dog commits too soon for any signal, she's told to shorten that distance" {
  var plan = with_cues(u_turn((1600, 1250), 1800), [(110, :send_out)])
  plan.commit_distance = 400
  run = Run(plan)
  [advice] = run.flags.map(flag => advise(run, flag)) else panic("there's one flag")
  expect advice.problem.text().ends_with("too late for the backside at jump 2")
  expect advice.remedy
    == "The dog commits before there's room for a signal. Give it a longer approach to the jump, or shorten “Dog commits at”."
}

test "at the usual 2 m, every backside leaves room for a signal" {
  // Jump 1 is near or far, facing any way, and up to 4 m beyond jump 2's line.
  (aside, heading) = (each(600, 2300), 45 * each(0..8))
  for beyond in 0..=400 by 25 {
    run = Run(jumps_plan([(1000, 1000, heading), (1000 + aside, 1000 + beyond, 270)], []))
    for ruling in run.rulings {
      if ruling.turn.kind == :backside { expect ruling.window(run.dog) is not none }
    }
  }
}

test "she's told to shorten the distance just when there's no room, and it can be shortened" {
  // Jump 2 is a wrap. The dog runs 0.9, 1.7, 3.3 or 5.4 m to it from jump 1.
  (x, y, approach) = each((1725, 1030, 90), (1650, 1000, 170), (1500, 1000, 330), (1300, 1000, 540))
  for distance in [100, 110, 200, 400] {
    var plan = jumps_plan([(x, y, 0), (1800, 1000, 0), (1200, 400, 180)], [])
    plan.commit_distance = distance
    remedy = advise(Run(plan), :missed_turn(0)).remedy
    expect remedy.contains("before there's room") == (distance > approach)
    expect remedy.contains("shorten “Dog commits at”") == (distance > approach and distance > 100)
  }
}
