// Everything that the handler decides: the course, her settings and her keyframes. It's what is
// saved.
import json { Json }
import ./geometry { Point }
import ./obstacle { Obstacle }
import ./route { Keyframe, Route, per_obstacle }

// A championship course has 22 obstacles.
pub const max_obstacles = 30

// Speeds are in centimeters a second.
pub type Speed = Int where 100 <= it <= 900

// How many centimeters before a turn the dog commits to it, in tenths of a meter.
pub type CommitDistance = Int where 100 <= it <= 400 and it % 10 == 0

// The type spells this out too, since naming it there would count as a change to what's saved.
pub const least_commit_distance: CommitDistance = 100

claim every distance: CommitDistance { distance >= least_commit_distance }

pub type Plan {
  pub name: Text,
  pub dog_speed: Speed = 550,
  pub handler_speed: Speed = 350,
  pub commit_distance: CommitDistance = 200,
  pub readonly obstacles: List<Obstacle>,
  pub readonly route: Route,
}
  // An obstacle's number is its place in the list, and no obstacle has two numbers.
  claim @obstacles.size <= max_obstacles
  // allow(slow-guard): The line above keeps the list short.
  claim every later in 0..@obstacles.size {
    every earlier in 0..later { @obstacles[earlier].id != @obstacles[later].id }
  }
  // No keyframe waits for a point that the dog never reaches.
  claim every keyframe in @route.keyframes {
    keyframe.progress <= (@obstacles.size + 1) * per_obstacle
  }

pub Plan is Json

pub fn Plan.new(name: Str) -> Plan {
  Plan { name, obstacles: [], route: Route(Point { x: 200, y: 2000 }) }
}

pub fn Plan.title(self) -> Text {
  if @name.is_blank() { "Untitled course" } else { @name.trim() }
}

pub fn Plan.differs_only_in_name(self, other: Plan) -> Bool {
  Plan { ..self, name: other.name } == other
}

pub fn Plan.finish(self) -> Int { (@obstacles.size + 1) * per_obstacle }
pub fn Plan.is_full(self) -> Bool { @obstacles.size == max_obstacles }
pub fn Plan.find(self, id: Int) -> Size? { @obstacles.find_where(obstacle => obstacle.id == id) }

// Gives the obstacle the next number, and an id of its own. The keyframes on the way to the finish
// stay with the finish.
pub fn Plan.add_obstacle(edit self, obstacle: Obstacle) {
  require not @is_full()

  var id = 0
  while @obstacles.any(other => other.id == id) { id += 1 }
  @rearrange(@obstacles + [Obstacle { ..obstacle, id }])
}

pub fn Plan.change_obstacle(edit self, index: Size, change: fn(edit Obstacle)) {
  var changed = copy @obstacles[index]
  change(edit changed)
  @obstacles[index] = Obstacle { ..changed, id: @obstacles[index].id }
}

// The keyframes on the way to the obstacle go too, and the others stay with their own obstacles.
pub fn Plan.remove_obstacle(edit self, index: Size) {
  var obstacles = @obstacles
  _ = obstacles.remove(index)
  @rearrange(obstacles)
}

// Moves an obstacle to another place in the order, along with the keyframes on the way to it.
pub fn Plan.renumber(edit self, from: Size, to: Size) {
  var obstacles = @obstacles
  moved = obstacles.remove(from)
  obstacles.insert(to, moved)
  @rearrange(obstacles)
}

fn Plan.rearrange(edit self, take obstacles: List<Obstacle>) {
  proved require obstacles.size <= max_obstacles
  proved require every later in 0..obstacles.size {
    every earlier in 0..later { obstacles[earlier].id != obstacles[later].id }
  }

  var next = Plan { ..self, obstacles, route: Route(@route.keyframes[0].point) }
  for keyframe in @route.keyframes {
    progress = @same_progress(keyframe.progress, next) else continue
    next.put_keyframe(Keyframe { ..keyframe, progress })
  }

  self = next
}

// The progress in `other` that's as far along the way to the same obstacle, if that's still there.
fn Plan.same_progress(self, progress: Int, other: Plan) -> Int? {
  if progress == 0 { return 0 }
  number = progress.ceil_div(per_obstacle)
  index = if @obstacles.get(number - 1) is some(next) {
    try other.find(next.id)
  } else {
    other.obstacles.size
  }

  progress + (index + 1 - number) * per_obstacle
}

pub fn Plan.put_keyframe(edit self, keyframe: Keyframe) {
  require 0 <= keyframe.progress <= @finish()

  @route.put(keyframe)
}

pub fn Plan.remove_keyframe(edit self, index: Size) { @route.remove(index) }

// A change of progress stops short of the keyframe's neighbors, so it keeps its letter.
pub fn Plan.change_keyframe(edit self, index: Size, change: fn(edit Keyframe)) {
  (earliest, latest) = @route.leeway(index, @finish())
  var changed = copy @route.keyframes[index]
  change(edit changed)
  @remove_keyframe(index)
  @put_keyframe(Keyframe { ..changed, progress: changed.progress.clamp(earliest, latest) })
}
