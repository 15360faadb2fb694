import ./fixtures { behind_plan, signal, stand }
import ./plan { Plan, Speed }
import ./run { Run }

// The keyframes that are put down to each leg, with how late they are.
fn late_by_leg(plan: Plan) -> List<List<(Int, Int)>> {
  run = Run(plan)
  List.filled_by(
    run.stops.size,
    leg => late_signals_of(leg, run.stops, run.verdicts)
      .map(late => (Int(late.keyframe), late.milliseconds)),
  )
}

test "late signals are put down to the leg that put her behind, and other keyframes aren't" {
  expect late_by_leg(behind_plan([])) == [[], [(1, 200), (2, 100)], [], []]
  expect late_by_leg(behind_plan([stand(100, 1400, 1300)])) == [[], [(2, 100)], [], []]
}

test "she has caught up if she's on time to the millisecond, and otherwise she's still behind" {
  // Leg C–D is too fast in both. With C at 18.00 m she's there just as she's due.
  expect late_by_leg(behind_plan([signal(200, 1800, 1300), signal(300, 2400, 1300)]))
    == [[], [(1, 200)], [], [(3, 300)]]
  expect late_by_leg(behind_plan([signal(200, 1801, 1300), signal(300, 2401, 1300)]))
    == [[], [(1, 200), (2, 3), (3, 303)], [], []]
}

test "she can be behind until the finish, and get there after the dog" {
  expect late_by_leg(behind_plan([signal(400, 2700, 1300), signal(500, 3000, 1300)]))
    == [[], [(1, 200), (2, 100)], [], [], [(4, 300), (5, 250)], []]
}

test "on any route, each late signal is put down to the leg where she last left on time" (
  speed: Speed,
  moves: [(u8, u8, Bool); 8],
) {
  // These legs are up to about 4 m long, and have about half a second each.
  var plan = behind_plan([]), x = 100
  plan.handler_speed = speed
  for i, (delay, length, is_signal) in moves {
    x += Int(length) * 2 - 100
    (progress, at) = (55 * (i + 1) + Int(delay) % 50, x.abs())
    plan.put_keyframe(
      if is_signal { signal(progress, at, 1300) } else { stand(progress, at, 1300) }
    )
  }

  stops = Run(plan).stops
  var expected = List.filled(stops.size, List<(Int, Int)>())
  for i, stop in stops {
    if stop.arrives == stop.due or plan.route.keyframes[i].signal is none { continue }
    left = stops[..i].find_last_where(earlier => earlier.arrives == earlier.due)
      else panic("she starts on time")
    expected[left + 1].push((i, stop.arrives - stop.due))
  }

  expect late_by_leg(plan) == expected
}
