// A course that's simple enough to work out by hand.
import ./geometry { Point }
import ./obstacle { Kind, Obstacle }
import ./plan { Plan }
import ./route { Keyframe, Signal }

// The dog runs to the right along y = 1000, at 5 m/s, and the handler's top speed is 4 m/s.
//
//            start   jump 1   tunnel 2       jump 3   finish
//     x      100     500      1000 to 1500   2000     2400
//     time   0       800      1800 to 2800   3800     4600
pub fn straight_plan(keyframes: [Keyframe]) -> Plan {
  var plan = Plan("Straight line")
  plan.dog_speed = 500
  plan.handler_speed = 400
  for (kind, x) in [(Kind.jump, 500), (Kind.tunnel, 1250), (Kind.jump, 2000)] {
    plan.add_obstacle(Obstacle { id: 0, kind, center: Point { x, y: 1000 }, heading: 0 })
  }

  for keyframe in keyframes { plan.put_keyframe(keyframe) }
  plan
}

pub fn stand(progress: Int, x: Int, y: Int) -> Keyframe {
  Keyframe { progress, point: Point { x, y } }
}

pub fn signal(progress: Int, x: Int, y: Int) -> Keyframe {
  Keyframe { progress, point: Point { x, y }, signal: Signal { cue: :go_on, hand: :left } }
}
