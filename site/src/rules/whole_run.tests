// Random plans, played out and measured against the true ground. The claims stop at the track that
// the pathfinder proposes, and at the outlines, so these look beyond both.
import ./fixtures { plan_with, stand }
import ./frame { Frame }
import ./geometry { Point }
import ./obstacle { Obstacle }
import ./plan { Plan, Speed }
import ./run { Run }
import ./scatter { Grid, Pick }
import ./survey { distance_from_tunnel, station }

type Course = [Pick; 3]

// The obstacles stand apart, so there's always a way round.
const grid = Grid { columns: 3, rows: 2, corner: Point { x: 300, y: 300 }, across: 750, down: 800 }

fn plan_for(course: Course, dog_speed: Speed) -> Plan {
  var plan = plan_with(grid.scatter(course), [])
  plan.dog_speed = dog_speed
  plan
}

fn distance_from(obstacle: Obstacle, point: Point) -> F64 {
  if obstacle.center.distance(point) > 400 { return 100.0 }
  if obstacle.kind == :tunnel { return distance_from_tunnel(obstacle, point) }
  (ahead, aside) = station(obstacle, 0.0).locate(point)
  ahead.hypot(max(aside.abs() - 120.0, 0.0))
}

test "an obstacle's own progress is when the dog is over its bar, or at its mouth" (
  course: Course,
  speed: Speed,
) {
  plan = plan_for(course, speed)
  dog = Run(plan).dog
  for i, obstacle in plan.obstacles {
    way_in = station(obstacle, if obstacle.kind == :tunnel { -250.0 } else { 0.0 })
    (ahead, aside) = way_in.locate(dog.pose_at(dog.time_of(100 * (i + 1))).point)
    expect ahead.hypot(aside) < 3.0
  }
}

test "the dog is hidden whenever it's really in a tunnel, and nowhere else" (
  course: Course,
  speed: Speed,
) {
  plan = plan_for(course, speed)
  tunnels = plan.obstacles.filter(obstacle => obstacle.kind == :tunnel)
  dog = Run(plan).dog
  for distance in 0..dog.length() by 23 {
    pose = dog.pose_at(dog.time_to_run(distance))
    is_at_mouth = tunnels.any(
      tunnel => [-250.0, 250.0].any(end => tunnel.point_at(end).distance(pose.point) <= 3)
    )
    if not is_at_mouth {
      expect pose.is_in_tunnel == tunnels.any(tunnel => distance_from(tunnel, pose.point) < 1.0)
    }
  }
}

test "no collision goes unflagged, even between two frames" (
  course: Course,
  speeds: (Speed, Speed),
  moves: [(u16, u16, u16); 3],
) {
  var plan = plan_for(course, speeds.0)
  plan.handler_speed = speeds.1
  for i, (progress, x, y) in moves {
    plan.put_keyframe(
      stand(if i == 0 { 0 } else { Int(progress) % 401 }, Int(x) % 2100, Int(y) % 1400)
    )
  }

  run = Run(plan)
  expect Set.of(run.flags).size == run.flags.size

  moments = List.filled_by(run.dog.duration() / 7 + 2, i => run.at(min(7 * i, run.dog.duration())))
  if moments.any(now => not now.dog.is_in_tunnel and now.dog.point.distance(now.handler) < 70) {
    expect run.flags.any(flag => flag is :hits_dog(_))
  }

  for i, obstacle in plan.obstacles {
    if moments.chunks(10).any(few => distance_from(obstacle, few[0].handler) < 20.0) {
      expect run.flags.any(flag => flag is :hits_obstacle(_, hit) and hit == i)
    }
  }
}
