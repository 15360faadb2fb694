// Where the dog is at each moment. It runs its track at one steady speed. Times are milliseconds
// from its release, and distances are centimeters along the track.
import ./geometry { Offset, Point }
import ./obstacle { Kind, Obstacle }
import ./pathfinder
import ./plan { Speed }
import ./route { per_obstacle }
import ./track { Track }

const half_body = 30

// The part of the track that an obstacle takes up.
pub data Stretch { kind: Kind, from: Int, to: Int }

pub data Pose { point: Point, heading: Offset, is_in_tunnel: Bool }

pub type Dog {
  pub readonly track: Track,
  pub readonly speed: Speed,
  pub readonly stretches: List<Stretch>,
  // The distance to the start of each step, and then to the end of the last.
  distances: List<Int>,
}

// Fails if there's no clean way round the course.
pub fn Dog.new(obstacles: [Obstacle], speed: Speed) -> Dog {
  require not obstacles.is_empty()
  claim if succeeds {
    result.track.shapes == obstacles.map(obstacle => obstacle.shape())
  }

  track = pathfinder.find_track(obstacles)
  var distances: List<Int> = [0]
  for i, step in track.steps { distances.push(distances[i] + step.from.distance(step.to)) }

  var stretches = List<Stretch>()
  for i, passage in track.passages {
    (from, to) = (distances[passage.enter], distances[passage.leave + 1])
    stretches.push(Stretch { kind: obstacles[i].kind, from, to })
  }

  Dog { track, speed, stretches, distances }
}

pub fn Dog.length(self) -> Int { @distances[@distances.size - 1] }
pub fn Dog.duration(self) -> Int { @time_to_run(@length()) }
pub fn Dog.time_to_run(self, distance: Int) -> Int { (distance * 1000).ceil_div(@speed) }
pub fn Dog.distance_at(self, time: Int) -> Int { time * @speed / 1000 }

// The distance to a jump's bar or a tunnel's mouth. Number 0 is the start, and the one after the
// last obstacle is the finish.
pub fn Dog.distance_to(self, number: Int) -> Int {
  if number == 0 { return 0 }
  stretch = @stretches.get(number - 1) else return @length()
  if stretch.kind == :tunnel { stretch.from } else { (stretch.from + stretch.to) / 2 }
}

pub fn Dog.time_of(self, progress: Int) -> Int {
  passed = progress / per_obstacle
  (from, to) = (@distance_to(passed), @distance_to(passed + 1))
  @time_to_run(from + (to - from) * (progress % per_obstacle) / per_obstacle)
}

// The furthest progress that the dog has made by this time.
pub fn Dog.progress_at(self, time: Int) -> Int {
  finish = (@stretches.size + 1) * per_obstacle
  finish.partition_point(progress => @time_of(progress + 1) <= time)
}

// The index of the tunnel that the dog is in. Both mouths count as inside.
pub fn Dog.tunnel_at(self, time: Int) -> Size? {
  distance = @distance_at(time)
  @stretches.find_where(
    stretch => stretch.kind == :tunnel and stretch.from <= distance <= stretch.to
  )
}

pub fn Dog.pose_at(self, time: Int) -> Pose {
  distance = min(@distance_at(time), @length())
  (tail, nose) = (@point_after(distance - half_body), @point_after(distance + half_body))
  Pose {
    point: @point_after(distance),
    heading: tail.toward(nose),
    is_in_tunnel: @tunnel_at(time) is not none,
  }
}

fn Dog.point_after(self, distance: Int) -> Point {
  step =
    (@distances.partition_point(start => start <= distance) - 1).clamp(0, @track.steps.size - 1)
  (start, end) = (@distances[step], @distances[step + 1])
  @track.steps[step].part_way(distance - start, end - start)
}
