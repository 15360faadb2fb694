// Where the dog is at each moment. It runs its track at one steady speed. Times are milliseconds
// from its release, and distances are centimeters along the track.
import ./geometry { Offset, Point }
import ./obstacle { Kind, Obstacle }
import ./pathfinder
import ./plan { Speed }
import ./route { per_obstacle }
import ./track { Track }
import ./turn { are_turns_of, turns_of }
import ./wing { Rounding, goes_round, rounding_of }

part proofs/progress

const half_body = 30

// The part of the track that an obstacle takes up.
pub data Section { kind: Kind, from: Int, to: Int }

pub data Pose { point: Point, heading: Offset, is_in_tunnel: Bool }

pub type Dog {
  pub readonly track: Track,
  pub readonly speed: Speed,
  pub readonly sections: List<Section>,
  // There's one of these for each turn, in order.
  pub readonly roundings: List<Rounding>,
  // The distance to the start of each step, and then to the end of the last.
  distances: List<Int>,
}
  claim @distances.size == @track.steps.size + 1
  claim every i, distance in @distances { distance == @track.length_before(i) }
  // Each section is the track's own passage, from the start of the step that goes in to the end of
  // the one that comes out.
  claim @sections.size == @track.passages.size
  claim every i, passage in @track.passages {
    @sections[i].from == @track.length_before(passage.enter)
      and @sections[i].to == @track.length_before(passage.leave + 1)
  }
  // It really goes round each of these wings, and never round one that she didn't choose.
  claim every rounding in @roundings {
    goes_round(@track, rounding)
      and (rounding.turn.chosen is none or rounding.turn.chosen == rounding.wing)
  }

// This is the dog for these obstacles and this speed.
pub spec fn Dog.runs(self, obstacles: [Obstacle], speed: Speed) -> Bool {
  @speed == speed
    and @track.shapes == obstacles.map(obstacle => obstacle.shape())
    and are_turns_of(obstacles, @roundings.map(rounding => rounding.turn))
    and @sections.size == obstacles.size
    and every i, obstacle in obstacles { @sections[i].kind == obstacle.kind }
}

// Fails if there's no clean way round the course, by the wings that she chose.
pub fn Dog.new(obstacles: [Obstacle], speed: Speed) -> Dog {
  require not obstacles.is_empty()
  claim if succeeds { result.runs(obstacles, speed) }

  track = pathfinder.find_track(obstacles)
  var distances: List<Int> = [0]
  for i, step in track.steps { distances.push(distances[i] + step.from.distance(step.to)) }

  var sections = List<Section>()
  for i, passage in track.passages {
    (from, to) = (distances[passage.enter], distances[passage.leave + 1])
    sections.push(Section { kind: obstacles[i].kind, from, to })
  }

  roundings = turns_of(obstacles).map(turn => rounding_of(track, turn))
  Dog { track, speed, sections, roundings, distances }
}

pub fn Dog.length(self) -> Int {
  claim result == @track.length_before(@track.steps.size)

  @distances[@distances.size - 1]
}

// This is the first millisecond by which the dog, at its speed, has run so far.
pub spec fn Dog.covers(self, distance: Int, time: Int) -> Bool {
  @speed * (time - 1) < 1000 * distance <= @speed * time
}

pub fn Dog.duration(self) -> Int {
  claim @covers(@track.length_before(@track.steps.size), result)

  @time_to_run(@length())
}

pub fn Dog.time_to_run(self, distance: Int) -> Int {
  claim @covers(distance, result)

  (distance * 1000).ceil_div(@speed)
}

pub fn Dog.distance_at_time(self, time: Int) -> Int {
  claim if time >= 0 { 1000 * result <= @speed * time < 1000 * (result + 1) }

  // No centimeter is lost by turning a distance into a time and back.
  claim every distance: Size {
    if @covers(distance, time) { result == distance }
  }

  time * @speed / 1000
}

// How far it is along the track to a tunnel's mouth, or to the middle of the leap over a jump.
// Number 0 is the start, and the one after the last obstacle is the finish.
pub spec fn Dog.milestone(self, number: Int) -> Int {
  if number <= 0 { return 0 }
  if number > @track.passages.size { return @track.length_before(@track.steps.size) }
  passage = @track.passages[number - 1]
  (way_in, way_out) = (@track.length_before(passage.enter), @track.length_before(passage.leave + 1))
  if @sections[number - 1].kind == :jump { (way_in + way_out) / 2 } else { way_in }
}

// The dog gets to this progress at this time. Progress is in hundredths of the way between
// milestones.
pub spec fn Dog.gets_to(self, progress: Int, time: Int) -> Bool {
  @covers(@length_to_progress(progress), time)
}

// How far it is along the track to this progress.
pub spec fn Dog.length_to_progress(self, progress: Int) -> Int {
  (last, next) = (@milestone(progress / 100), @milestone(progress / 100 + 1))
  last + (next - last) * (progress % 100) / 100
}

pub fn Dog.distance_to_obstacle(self, number: Int) -> Int {
  claim if number >= 0 { result == @milestone(number) }

  if number == 0 { return 0 }
  section = @sections.get(number - 1) else return @length()
  if section.kind == :tunnel { section.from } else { (section.from + section.to) / 2 }
}

pub fn Dog.time_of(self, progress: Int) -> Int {
  claim if progress >= 0 { @gets_to(progress, result) }

  @time_to_run(@distance_to_progress(progress))
}

pub fn Dog.distance_to_progress(self, progress: Int) -> Int {
  claim if progress >= 0 { result == @length_to_progress(progress) }

  passed = progress / per_obstacle
  (from, to) = (@distance_to_obstacle(passed), @distance_to_obstacle(passed + 1))
  from + (to - from) * (progress % per_obstacle) / per_obstacle
}

// How far it is along the track to a wrap's bar, or to where the dog crosses a backside's line.
pub spec fn Dog.turning_point(self, rounding: Rounding) -> Int {
  if rounding.turn.kind == :wrap { return @milestone(rounding.turn.jump + 1) }
  step = @track.steps.get(rounding.step) else return 0
  @track.length_before(rounding.step) + rounding.turn.line.distance_along(step)
}

pub fn Dog.distance_to_turn(self, rounding: Rounding) -> Int {
  claim result == @turning_point(rounding)

  match rounding.turn.kind {
    :wrap => @distance_to_obstacle(rounding.turn.jump + 1)
    :backside =>
      @distances[rounding.step] + rounding.turn.line.distance_along(@track.steps[rounding.step])
  }
}

// No keyframe falls due before the dog's release, after its finish, or before an earlier keyframe.
pub proof fn progress_keeps_order(
  dog: Dog,
  earlier: Size,
  later: Size,
  first: Int,
  second: Int,
  finish: Int,
) {
  require earlier <= later and dog.gets_to(earlier, first) and dog.gets_to(later, second)
  require dog.covers(dog.track.length_before(dog.track.steps.size), finish)
  claim 0 <= first <= second <= finish

  distances_keep_order(dog, earlier, later)
}

// The furthest progress that the dog has made by this time.
pub fn Dog.progress_at(self, time: Int) -> Int {
  finish = (@sections.size + 1) * per_obstacle
  finish.partition_point(progress => @time_of(progress + 1) <= time)
}

// The index of the tunnel that the dog is in. Both mouths count as inside.
pub fn Dog.tunnel_at(self, time: Int) -> Size? {
  distance = @distance_at_time(time)
  @sections.find_where(
    section => section.kind == :tunnel and section.from <= distance <= section.to
  )
}

// The dog is on the track's way through a tunnel, when it has run at its speed for this long.
pub spec fn Dog.is_underground(self, time: Int) -> Bool {
  any i, passage in @track.passages {
    @sections[i].kind == :tunnel
      and @track.length_before(passage.enter)
        <= @speed * time / 1000
        <= @track.length_before(passage.leave + 1)
  }
}

// The dog is as far along the track as its speed has taken it.
pub spec fn Dog.has_pose(self, time: Int, pose: Pose) -> Bool {
  distance = min(@speed * time / 1000, @track.length_before(@track.steps.size))
  pose.is_in_tunnel == @is_underground(time)
    and @track.reaches(pose.point, distance)
    and @faces(distance, pose.heading)
}

// It faces from its tail to its nose. Those meet where it doubles back, so there it faces along its
// step.
pub spec fn Dog.faces(self, distance: Int, heading: Offset) -> Bool {
  any tail: Point {
    any nose: Point {
      @track.reaches(tail, distance - 30)
        and @track.reaches(nose, distance + 30)
        and if tail != nose {
          leads(heading, tail, nose)
        } else {
          any i, step in @track.steps {
            @track.is_on_step(i, distance) and leads(heading, step.from, step.to)
          }
        }
    }
  }
}

pub spec fn leads(heading: Offset, from: Point, to: Point) -> Bool {
  from.x + heading.x == to.x and from.y + heading.y == to.y
}

pub fn Dog.pose_at(self, time: Int) -> Pose {
  claim @has_pose(time, result)

  // A dog that faced no way at all would see a signal from anywhere.
  claim if 0 <= @distance_at_time(time) < @length() { result.heading != Offset { x: 0, y: 0 } }

  distance = min(@distance_at_time(time), @length())
  Pose {
    point: @point_after(distance),
    heading: @heading_after(distance),
    is_in_tunnel: @tunnel_at(time) is not none,
  }
}

fn Dog.heading_after(self, distance: Int) -> Offset {
  claim @faces(distance, result)
  claim if 0 <= distance < @length() { result != Offset { x: 0, y: 0 } }

  (tail, nose) = (@point_after(distance - half_body), @point_after(distance + half_body))
  if tail != nose { return tail.toward(nose) }

  index = @step_after(distance)
  step = @track.steps[index]

  // The dog is never on a step that has no length, unless it's the last.
  prove @track.length_before(index + 1) == @track.length_before(index) + step.from.distance(step.to)
  step.direction()
}

fn Dog.point_after(self, distance: Int) -> Point {
  claim @track.reaches(result, distance)

  step = @step_after(distance)
  (start, end) = (@distances[step], @distances[step + 1])
  @track.steps[step].part_way(distance - start, end - start)
}

fn Dog.step_after(self, distance: Int) -> Int {
  claim @track.is_on_step(result, distance)

  (@distances.partition_point(start => start <= distance) - 1).clamp(0, @track.steps.size - 1)
}
