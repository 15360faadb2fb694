// Courses that are simple enough to work out by hand.
import ./geometry { Point }
import ./obstacle { Bend, Heading, Obstacle }
import ./plan { Plan }
import ./route { Cue, Keyframe, Side, Signal }
import ./turn { TurnKind, choose_wing }

pub fn jump_at(x: Int, y: Int, heading: Heading) -> Obstacle {
  Obstacle(:jump, Point { x, y }, heading)
}

pub fn tunnel_at(x: Int, y: Int, heading: Heading, bend: Bend = 0) -> Obstacle {
  Obstacle(:tunnel, Point { x, y }, heading, bend)
}

// The dog runs to the right along y = 1000, at 5 m/s, and the handler's top speed is 4 m/s.
//
//            start   jump 1   tunnel 2       jump 3   finish
//     x      100     500      1000 to 1500   2000     2400
//     time   0       800      1800 to 2800   3800     4600
pub fn straight_plan(keyframes: [Keyframe]) -> Plan {
  var plan =
    plan_with([jump_at(500, 1000, 0), tunnel_at(1250, 1000, 0), jump_at(2000, 1000, 0)], keyframes)
  plan.name = "Straight line"
  plan.dog_speed = 500
  plan.handler_speed = 400
  plan
}

pub fn stand(progress: Int, x: Int, y: Int) -> Keyframe {
  Keyframe { progress, point: Point { x, y } }
}

pub fn signal(progress: Int, x: Int, y: Int) -> Keyframe {
  Keyframe { progress, point: Point { x, y }, signal: Signal { cue: :go_on, hand: :left } }
}

pub fn plan_with(obstacles: [Obstacle], keyframes: [Keyframe]) -> Plan {
  var plan = Plan("Test course")
  for obstacle in obstacles { plan.add_obstacle(obstacle) }
  for keyframe in keyframes { plan.put_keyframe(keyframe) }
  plan
}

// A course of jumps alone, each given by its place and its heading.
pub fn jumps_plan(jumps: [(Int, Int, Heading)], keyframes: [Keyframe]) -> Plan {
  plan_with(jumps.map(((x, y, heading)) => jump_at(x, y, heading)), keyframes)
}

// She jogs down one side of the dog's line, while it wraps round to the back of jump 2.
pub fn backside_plan() -> Plan {
  jumps_plan(
    [(1800, 450, 0), (2400, 500, 180), (2500, 1100, 90)],
    [stand(0, 1900, 750), stand(180, 2250, 780), stand(300, 2250, 1100)],
  )
}

// The dog runs to the right along y = 1000. It's over the jumps at 800 and 4800 ms, and finishes at
// 5600. She keeps to x = 3200, beyond the finish, and each move gives a progress and her y then.
// She starts at y = 1300, with the dog on her left.
pub fn weaving_plan(moves: [(Int, Int)]) -> Plan {
  var plan = jumps_plan(
    [(500, 1000, 0), (2500, 1000, 0)],
    [stand(0, 3200, 1300)] + moves.map(((progress, y)) => stand(progress, 3200, y)),
  )
  plan.dog_speed = 500
  plan.handler_speed = 900
  plan
}

// Jump 1 is a wrap, which the dog reaches after 4 m. She stands beyond it, in full view.
pub fn wrap_plan(keyframes: [Keyframe]) -> Plan {
  jumps_plan([(1800, 1000, 0), (1200, 600, 180)], [stand(0, 2300, 1000)] + keyframes)
}

pub fn with_wing(take plan: Plan, number: Int, kind: TurnKind, wing: Side?) -> Plan {
  plan.change_obstacle(number - 1, jump => choose_wing(edit jump, kind, wing))
  plan
}

// Jump 1 is a wrap. Two jumps and a tunnel shut in the ground beyond it, so the only way out is by
// its left wing, which is the upper one.
pub fn pocket_plan() -> Plan {
  var plan = jumps_plan([(1800, 1000, 0), (1000, 600, 180), (1940, 660, 90), (1950, 1160, 90)], [])
  plan.add_obstacle(tunnel_at(2150, 900, 270))

  plan
}

// Jump 2 is a backside, and with jump 3 at x = 2500 it's a wrap as well. She stands beyond it.
pub fn send_out_plan(third_x: Int) -> Plan {
  jumps_plan([(1800, 450, 0), (2400, 500, 180), (third_x, 1100, 90)], [stand(0, 2800, 800)])
}

// She gives each cue at its progress, from the spot where she starts.
pub fn with_cues(take plan: Plan, cues: [(Int, Cue)]) -> Plan {
  point = plan.route.keyframes[0].point
  for (progress, cue) in cues {
    plan.put_keyframe(Keyframe { progress, point, signal: Signal { cue, hand: :left } })
  }

  plan
}

// Four jumps in a row, which the dog is over at 800, 2000, 3200 and 4400 ms. It finishes at 5200.
// Her top speed is 4 m/s.
pub fn row_plan(keyframes: [Keyframe]) -> Plan {
  var plan =
    jumps_plan([(800, 1000, 0), (1400, 1000, 0), (2000, 1000, 0), (2600, 1000, 0)], keyframes)
  plan.dog_speed = 500
  plan.handler_speed = 400
  plan
}

// In that row, leg A–B leaves her 200 ms late at B and 100 at C. She's on time at D.
pub fn behind_plan(keyframes: [Keyframe]) -> Plan {
  row_plan(
    [
      stand(0, 1000, 1300), signal(100, 1400, 1300), signal(200, 1840, 1300),
      signal(300, 2100, 1300),
    ] + keyframes
  )
}
