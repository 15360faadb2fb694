import ./fixtures { jump_at }
import ./geometry { Across }
import ./obstacle { Kind }
import ./route { Side }

// Three jumps, and keyframes whose x tells them apart by the progress that they began with.
fn three_jumps() -> Plan {
  var plan = Plan("Three jumps")
  for x in [500, 1000, 1500] { plan.add_obstacle(jump_at(x, 500, 0)) }

  for progress in [350, 100, 150, 200, 280] {
    plan.put_keyframe(Keyframe { progress, point: Point { x: progress, y: 0 } })
  }

  plan
}

// What each keyframe's progress was at first, and what it is now.
fn moves(plan: Plan) -> List<(Int, Int)> {
  plan.route.keyframes[1..].map(keyframe => (Int(keyframe.point.x), keyframe.progress))
}

test "removing an obstacle takes its keyframes, and the rest stay with theirs" {
  var plan = three_jumps()
  plan.remove_obstacle(1)
  expect moves(plan) == [(100, 100), (280, 180), (350, 250)]
}

test "keyframes follow an obstacle to its new number" {
  var plan = three_jumps()
  plan.renumber(2, 0)
  expect plan.obstacles.map(obstacle => obstacle.id) == [2, 0, 1]
  expect moves(plan) == [(280, 80), (100, 200), (150, 250), (200, 300), (350, 350)]
}

test "an obstacle that's put into the middle of the course doesn't take her finish with it" {
  var plan = three_jumps()
  plan.add_obstacle(jump_at(750, 900, 0))
  plan.renumber(3, 1)
  expect moves(plan) == [(100, 100), (150, 250), (200, 300), (280, 380), (350, 450)]
}

test "adding an obstacle and deleting it again loses nothing" {
  var plan = three_jumps()
  plan.add_obstacle(jump_at(750, 900, 0))
  plan.remove_obstacle(3)
  expect plan == three_jumps()
}

test "renumbering and then numbering back loses nothing" {
  (from, to) = (each(0..3), each(0..3))
  var plan = three_jumps()
  plan.renumber(from, to)
  plan.renumber(to, from)
  expect plan == three_jumps()
}

type CourseEdit = add | remove(u8) | renumber(u8, u8)

// Each keyframe, with how far it is along the way to an obstacle, and the x of that obstacle. The
// start and the finish have none.
fn goals(plan: Plan) -> Set<(Point, Int, Across?)> {
  Set.of(plan.route.keyframes.map(keyframe => {
    (passed, share) = ((keyframe.progress - 1) / 100, (keyframe.progress - 1) % 100 + 1)
    (keyframe.point, share, if share == 0 { none } else { plan.obstacles.get(passed)?.center.x })
  }))
}

test "through any edits to the course, a keyframe keeps its goal for as long as that's there" (
  edits: [CourseEdit; 8],
  pick: u16,
) {
  var plan = three_jumps()
  plan.put_keyframe(Keyframe { progress: Int(pick) % 401, point: Point { x: 0, y: 100 } })
  before = goals(plan)
  for i, change in edits {
    size = plan.obstacles.size
    match change {
      :add => plan.add_obstacle(jump_at(2000 + i, 500, 0))
      :remove(index) => if size > 0 { plan.remove_obstacle(Int(index) % size) }
      :renumber(from, to) => if size > 0 { plan.renumber(Int(from) % size, Int(to) % size) }
    }

    var kept = copy before
    kept.retain(((_, _, goal)) => goal is none or plan.obstacles.any(it => goal == it.center.x))
    expect goals(plan) == kept
  }
}

test "a keyframe can't pass its neighbors or the finish, and the first stays at the start" {
  var plan = three_jumps()
  plan.change_keyframe(0, keyframe => keyframe.progress = 50)
  plan.change_keyframe(2, keyframe => keyframe.progress = 999)
  plan.change_keyframe(4, keyframe => keyframe.progress = 0)
  plan.change_keyframe(5, keyframe => keyframe.progress = 999)
  plan.remove_keyframe(0)
  expect plan.route.keyframes.map(keyframe => keyframe.progress) == [0, 100, 199, 200, 201, 400]
}

test "a saved plan reads back, unless it has been edited to break a rule" {
  saved = json.encode(three_jumps())
  expect json.try_decode<Plan>(saved) == three_jumps()
  for (good, bad) in [
    (`"id":1`, `"id":0`),
    (`"progress":350`, `"progress":401`),
    (`"progress":150`, `"progress":100`),
    (`"progress":0`, `"progress":1`),
    (`"dog_speed":550`, `"dog_speed":0`),
    (`"commit_distance":200`, `"commit_distance":90`),
    (`"commit_distance":200`, `"commit_distance":205`),
    (`"commit_distance":200`, `"commit_distance":410`),
    (`"x":1500`, `"x":3599`),
  ] {
    expect json.try_decode<Plan>(saved.replace(good, bad)) is none
  }
}

test "a choice of wing stays with its jump through every edit, and is saved" {
  var plan = three_jumps()
  plan.change_obstacle(1, jump => jump.wrap_wing = :right)
  plan.change_obstacle(1, jump => jump.backside_wing = :left)
  expect plan.route == three_jumps().route

  plan.renumber(1, 2)
  plan.remove_obstacle(0)
  plan.add_obstacle(jump_at(750, 900, 0))
  for kind in [Kind.tunnel, Kind.jump] { plan.change_obstacle(1, jump => jump.kind = kind) }
  plan.change_obstacle(1, jump => jump.flip())
  wings: List<(Side?, Side?)> = [(none, none), (:left, :right), (none, none)]
  expect plan.obstacles.map(jump => (jump.backside_wing, jump.wrap_wing)) == wings
  expect json.try_decode<Plan>(json.encode(plan)) == plan
}

test "a plan from before there were turns opens with the dog's choice and 2 m" {
  saved = `{"name":"Old","dog_speed":550,"handler_speed":350,"obstacles":[`
    + `{"id":0,"kind":"jump","center":{"x":1800,"y":1000},"heading":0,"bend":0}],`
    + `"route":{"keyframes":[{"progress":0,"point":{"x":200,"y":2000}}]}}`
  plan = json.decode<Plan>(saved)
  expect plan.commit_distance == 200
  expect plan.obstacles[0].backside_wing is none and plan.obstacles[0].wrap_wing is none
}
