// Plans to start from.
import ./rules/geometry { Point }
import ./rules/obstacle { Bend, Heading, Obstacle }
import ./rules/plan { Plan }
import ./rules/route { Cue, Keyframe, Side, Signal }

// The page opens with this one. It has a mistake in it, to show what flags look like.
pub const club_night = sample(
  "Club night",
  [
    jump(600, 1820, 0), jump(1200, 1850, 355), jump(1800, 1720, 350), jump(2400, 1830, 5),
    tunnel(3180, 1550, 270, -160), jump(2450, 1180, 195), jump(1850, 1020, 180),
    jump(1150, 1130, 180), tunnel(400, 800, 270, 160), jump(1100, 430, 350), jump(1700, 350, 5),
    jump(2350, 520, 5), jump(3000, 420, 350),
  ],
  [
    signal(0, 1150, 1560, :go_on, :right),
    signal(260, 1800, 1420, :go_on, :right),
    signal(400, 2300, 1500, :send_out, :right),
    stand(555, 2160, 1320),
    signal(620, 2030, 820, :turn_in, :left),
    signal(730, 1610, 830, :send_out, :left),
    signal(1030, 1560, 660, :go_on, :left),
    stand(1235, 2090, 240),
    stand(1400, 2580, 170),
  ],
)

// The dog runs the long way round, and she keeps up by staying on the inside.
const horseshoe = sample(
  "Horseshoe",
  [
    jump(800, 1750, 0), jump(1450, 1820, 0), jump(2100, 1720, 345), tunnel(2950, 1100, 270, -120),
    jump(2100, 480, 195), jump(1450, 380, 180), jump(800, 450, 180),
  ],
  [
    signal(0, 1200, 1450, :go_on, :right),
    signal(300, 2100, 1350, :send_out, :right),
    signal(460, 1850, 900, :turn_in, :right),
    signal(600, 1350, 750, :go_on, :right),
    stand(800, 750, 750),
  ],
)

// This one has no route yet.
const wraps = sample(
  "Wraps to solve",
  [
    jump(550, 1150, 0), jump(1150, 1100, 0), jump(1700, 650, 315), jump(2350, 450, 180),
    tunnel(2050, 1250, 45, -60), jump(2900, 1150, 315), jump(3150, 550, 90), jump(2900, 1800, 150),
    jump(2150, 1880, 180), jump(1450, 1650, 270), tunnel(780, 1750, 180, 0),
  ],
  [signal(0, 1000, 1400, :go_on, :left)],
)

pub const all = [club_night, horseshoe, wraps]

fn sample(name: Str, obstacles: [Obstacle], keyframes: [Keyframe]) -> Plan {
  var plan = Plan(name)
  for obstacle in obstacles { plan.add_obstacle(obstacle) }
  for keyframe in keyframes { plan.put_keyframe(keyframe) }
  plan
}

fn jump(x: Int, y: Int, heading: Heading) -> Obstacle { Obstacle(:jump, Point { x, y }, heading) }

fn tunnel(x: Int, y: Int, heading: Heading, bend: Bend) -> Obstacle {
  Obstacle(:tunnel, Point { x, y }, heading, bend)
}

fn stand(progress: Int, x: Int, y: Int) -> Keyframe { Keyframe { progress, point: Point { x, y } } }

fn signal(progress: Int, x: Int, y: Int, cue: Cue, hand: Side) -> Keyframe {
  Keyframe { ..stand(progress, x, y), signal: Signal { cue, hand } }
}
