// Finding a way across the ring that keeps clear of every obstacle.
import ./detour { Detour, Stage, stages_at }
import ./geometry { Point, Segment, joined }
import ./obstacle { Obstacle, tunnel_radius, wing_reach }
import ./vector { bearing, turn_between }

// A curve is made by cutting its corners this many times, until none is sharper than a gentle turn.
const smoothing_rounds = 5
const gentle_turn = 6.0

// A line may not touch the `fences`, and can get round them by way of the `waypoints`.
pub type Clearance { fences: List<Segment>, waypoints: List<Point> }

pub fn Clearance.new(obstacles: [Obstacle]) -> Clearance {
  var fences = List<Segment>(), waypoints = List<Point>()
  for obstacle in obstacles {
    posts = outline(obstacle, 10.0, 30.0)
    fences += joined(posts + [posts[0]])
    waypoints += outline(obstacle, 70.0, 90.0)
  }

  Clearance { fences, waypoints }
}

// The corners of a shape that leaves some room beyond the obstacle's ends, and beside it.
fn outline(obstacle: Obstacle, beyond: F64, beside: F64) -> List<Point> {
  half_width = beside + (if obstacle.kind == :tunnel { tunnel_radius } else { wing_reach })
  pieces = if obstacle.kind == :tunnel and obstacle.bend != 0 { 6 } else { 1 }
  distances =
    List.filled_by(pieces + 1, i => (obstacle.reach() + beyond) * (F64(2 * i) / F64(pieces) - 1.0))
  distances.map(along => obstacle.point_at(along, -half_width))
    + distances.reversed().map(along => obstacle.point_at(along, half_width))
}

pub fn Clearance.allows(self, from: Point, to: Point) -> Bool {
  step = Segment { from, to }
  not @fences.any(fence => step.meets(fence))
}

// The corners of the shortest clear way between two points, by an A* search over the waypoints.
// The way makes each of the detours, so a waypoint is searched once for each stage of them.
pub fn Clearance.shortest_way(
  self,
  from: Point,
  to: Point,
  detours: [Detour] = [],
) -> List<Point>? {
  var nearest = Node { point: from, stages: detours.map(detour => detour.first), length: 0 }
  goal = Node { point: to, stages: detours.map(detour => detour.last) }
  if @leads(nearest, goal, detours) { return [from, to] }

  var open = List<Node>()
  for point in @waypoints {
    for stages in stages_at(point, detours) { open.push(Node { point, stages }) }
  }

  loop {
    way = nearest.way + [nearest.point]
    if @leads(nearest, goal, detours) { return way + [to] }

    for edit next in open {
      length = nearest.length + nearest.point.distance(next.point)
      if length < next.length and @leads(nearest, next, detours) {
        next.length = length
        next.way = way
      }
    }

    open.sort_by(node => -node.length - node.point.distance(to))
    nearest = try open.pop()
    if nearest.length == unreached { return none }
  }
}

fn Clearance.leads(self, from: Node, to: Node, detours: [Detour]) -> Bool {
  step = Segment { from: from.point, to: to.point }
  for i, detour in detours {
    if detour.after(from.stages[i], step) != to.stages[i] { return false }
  }

  @allows(from.point, to.point)
}

const unreached = 1_000_000_000

// The best way to a waypoint that the search has found so far.
type Node { point: Point, stages: List<Stage>, length: Int = unreached, way: List<Point> = [] }

// Rounds a line into a curve with the same two ends, as far as there's room to.
pub fn Clearance.smoothed(self, corners: [Point]) -> List<Point> {
  var points: List<Point> = corners
  for _ in 0..smoothing_rounds {
    var rounder: List<Point> = [points[0]]
    for i in 1..points.size - 1 {
      rounder += @cut_corner(points[i - 1], points[i], points[i + 1])
    }

    rounder.push(points[points.size - 1])
    points = rounder
  }

  points
}

fn Clearance.cut_corner(self, before: Point, corner: Point, after: Point) -> List<Point> {
  is_gentle = turn_between(bearing(before, corner), bearing(corner, after)).abs() < gentle_turn
  is_tiny = min(corner.distance(before), corner.distance(after)) < 12
  if is_gentle or is_tiny { return [corner] }

  for parts in [4, 8, 16] {
    start = Segment { from: corner, to: before }.part_way(1, parts)
    end = Segment { from: corner, to: after }.part_way(1, parts)
    if @allows(start, end) { return [start, end] }
  }

  [corner]
}
