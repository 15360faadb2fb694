// Where a new obstacle goes, and which way it faces.
import ./geometry { Point, ring_height, ring_width }
import ./obstacle { Kind, Obstacle, fence_margin, heading_near, site_near }
import ./vector { bearing }

const usual_gap = 600

// The obstacle is turned to face the dog as it comes from the last one.
pub fn next_obstacle(obstacles: [Obstacle], kind: Kind, point: Point) -> Obstacle {
  center = site_near(point)
  degrees = obstacles.last().map(last => bearing(last.point_at(last.reach()), center)) else 0.0
  Obstacle(kind, center, heading_near(degrees))
}

// The roomy place that's nearest to straight on from the last obstacle.
pub fn free_place(obstacles: [Obstacle]) -> Point {
  last = obstacles.last() else return Point { x: 600, y: 1700 }
  ideal = last.point_at(last.reach() + F64(usual_gap))
  var places = List<Point>()
  for x in fence_margin..=ring_width - fence_margin by 100 {
    for y in fence_margin..=ring_height - fence_margin by 100 { places.push(Point { x, y }) }
  }

  places.min_by(place => (crowding(obstacles, place), place.distance(ideal))) else ideal
}

fn crowding(obstacles: [Obstacle], place: Point) -> Int {
  obstacles.map(obstacle => max(usual_gap - obstacle.center.distance(place), 0)).max() else 0
}
