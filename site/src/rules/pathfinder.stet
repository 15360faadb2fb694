// Proposes the line that a dog would run. Nothing here is trusted, since Track checks the result.
import ./clearance { Clearance }
import ./detour { detour_for }
import ./geometry { Point, joined }
import ./obstacle { Obstacle }
import ./track { Blocked, Passage, Track }
import ./turn { Turn, TurnKind, turn_at }
import ./vector { Vector, bearing, turn_between }

// A dog will slice a jump by up to this many degrees.
const steepest_slice = 35.0

// How far it runs straight before and after an obstacle, and at the two ends of the course.
const stride = 170.0
const run_up = 360.0

pub fn find_track(obstacles: [Obstacle]) -> Track {
  require not obstacles.is_empty()
  claim if succeeds { result.shapes == obstacles.map(obstacle => obstacle.shape()) }

  (points, passages) = propose(obstacles)
  Track(obstacles.map(obstacle => obstacle.shape()), joined(points), passages)
}

fn propose(obstacles: [Obstacle]) -> (List<Point>, List<Passage>) {
  clearance = Clearance(obstacles)
  var points = List<Point>(), passages = List<Passage>()
  for i, obstacle in obstacles {
    way = way_through(obstacles, i)
    if i == 0 {
      points += straight_on(clearance, way.reversed(), run_up)
    } else {
      turns = [turn_at(obstacles, i - 1, :wrap), turn_at(obstacles, i, :backside)].filter_map(
        turn => turn
      )
      points += link(clearance, points, way, turns) else {
        // If it's a wrap's wing that leaves no way, that's the jump at which to choose again.
        backside = turns.filter(turn => turn.kind == :backside)
        fail Blocked {
          number: if link(clearance, points, way, backside) is none { i + 1 } else { i },
        }
      }
    }

    // The way through a tunnel has a step outside each mouth.
    outside = if obstacle.kind == :tunnel { 1 } else { 0 }
    passages.push(Passage {
      enter: points.size + outside,
      leave: points.size + way.size - 2 - outside,
    })

    points += way
  }

  (points + straight_on(clearance, points, run_up), passages)
}

fn way_through(obstacles: [Obstacle], i: Size) -> List<Point> {
  obstacle = obstacles[i]
  if obstacle.kind == :tunnel {
    outside = obstacle.reach() + 40.0
    return [obstacle.point_at(-outside)] + obstacle.spine() + [obstacle.point_at(outside)]
  }

  leap = Vector.facing(F64(obstacle.heading) + slice(obstacles, i)) * 40.0
  [(Vector.at(obstacle.center) - leap).point(), (Vector.at(obstacle.center) + leap).point()]
}

// The dog leans its leap toward the lines that it comes in on and goes out on. At a chosen
// wing, those lines come from that wing, or go to it.
fn slice(obstacles: [Obstacle], i: Size) -> F64 {
  jump = obstacles[i]
  var lines = List<F64>()
  if i > 0 {
    direct = bearing(obstacles[i - 1].point_at(obstacles[i - 1].reach()), jump.center)
    lines.push(line_by_wing(obstacles, i, :backside) else direct)
  }

  if obstacles.get(i + 1) is some(next) {
    direct = bearing(jump.center, next.point_at(-next.reach()))
    lines.push(line_by_wing(obstacles, i, :wrap) else direct)
  }

  lean = lines.sum(line => turn_between(F64(jump.heading), line).clamp(-60.0, 60.0)) / 2.0
  lean.clamp(-steepest_slice, steepest_slice)
}

// The direction from a backside's chosen wing to the bar, or from the bar to a wrap's.
fn line_by_wing(obstacles: [Obstacle], i: Size, kind: TurnKind) -> F64? {
  wing = try (try turn_at(obstacles, i, kind)).chosen
  F64(obstacles[i].heading) + (if (wing == :right) == (kind == :wrap) { 90.0 } else { -90.0 })
}

// The points that lie between the end of one line and the start of the next, by the wings that are
// chosen for the turns between them.
fn link(clearance: Clearance, from: [Point], to: [Point], turns: [Turn]) -> List<Point>? {
  // Each stride takes less than half of the gap, or the dog would have to run back between the two.
  length = min(stride, 0.4 * F64(from[from.size - 1].distance(to[0])))
  landing = [from[from.size - 1]] + straight_on(clearance, from, length)
  takeoff = straight_on(clearance, to.reversed(), length) + [to[0]]
  detours = turns.filter_map(turn => detour_for(turn, landing, takeoff))
  way = try clearance.shortest_way(landing[landing.size - 1], takeoff[0], detours: detours)
  curve = clearance.smoothed(landing + way[1..way.size - 1] + takeoff)
  curve[1..curve.size - 1]
}

// One more point in the direction that the line ends in, or no point if there isn't room.
fn straight_on(clearance: Clearance, line: [Point], length: F64) -> List<Point> {
  end = line[line.size - 1]
  forward = Vector.facing(bearing(line[line.size - 2], end))
  for share in [1.0, 0.6, 0.3] {
    point = (Vector.at(end) + forward * (length * share)).point()
    if clearance.allows(end, point) { return [point] }
  }

  []
}
