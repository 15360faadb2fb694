import ./fixtures { jumps_plan, plan_with, send_out_plan, stand, with_cues, wrap_plan }
import ./geometry { Point }
import ./obstacle { Heading, Obstacle }
import ./plan { CommitDistance, Speed }
import ./run { Run }
import ./scatter { Grid, Pick }
import ./survey { station }

fn timings(plan: Plan) -> List<Timing> { Run(plan).rulings.map(ruling => ruling.timing) }

test "exactly the distance is in time, and a centimeter less is too late" {
  // The leap's ends are rounded, so it's 400 cm to the bar at one heading and 399 cm at another.
  for (heading, run_up, timing) in [
    (10, 400, Timing.in_time(0)), (20, 399, Timing.too_late(0, 1)),
  ] {
    var plan = jumps_plan([(1800, 1000, heading), (1000, 600, 180)], [stand(0, 2300, 1000)])
    plan.commit_distance = 400
    run = Run(with_cues(plan, [(0, :slow_down)]))
    expect run.dog.distance_to_obstacle(1) == run_up and run.rulings[0].timing == timing
    expect run.rulings[0].time(run.dog) == 0
  }
}

test "her earliest signal that fits is the one judged" {
  cues: List<(Int, Cue)> = [(10, :go_on), (70, :slow_down), (90, :turn_in)]
  expect timings(with_cues(wrap_plan([]), cues)) == [:too_late(2, 79)]
  expect timings(with_cues(wrap_plan([]), cues + [(30, :turn_in)])) == [:in_time(2)]
}

test "a signal at the previous obstacle's own progress belongs to that obstacle" {
  expect timings(with_cues(send_out_plan(2490), [(100, :send_out)])) == [:no_signal]
  expect timings(with_cues(send_out_plan(2490), [(101, :send_out)])) == [:in_time(1)]
}

test "a jump that's both kinds of turn needs a signal for each" {
  plan = with_cues(send_out_plan(2500), [(120, :send_out)])
  expect timings(plan) == [:in_time(1), :no_signal]
  expect timings(with_cues(plan, [(130, :turn_in)])) == [:in_time(1), :in_time(2)]
}

// Each progress at which a signal would be in time, if the dog could see her.
fn room_by_trial(plan: Plan, run: Run, index: Int) -> List<Int> {
  rounding = run.dog.roundings[index]
  cue = if rounding.turn.kind == :wrap { Cue.turn_in } else { Cue.send_out }
  List.filled_by(plan.finish() + 1, progress => progress).filter(progress => {
    tried = with_cues(plan, [(progress, cue)])

    // She's right at the dog's nose, so only a tunnel can hide her.
    stops = tried.route.keyframes.map(keyframe => {
      due = run.dog.time_of(keyframe.progress)
      Stop { point: run.dog.pose_at(due).point, due, arrives: due }
    })

    not rule_on(rounding, tried, run.dog, stops).is_missed()
  })
}

type Course = [(u8, Heading); 3]

// The obstacles stand apart, so there's always a way round.
const grid = Grid { columns: 3, rows: 2, corner: Point { x: 300, y: 300 }, across: 500, down: 500 }

// The first obstacle may be a straight tunnel.
fn plan_for(course: Course, has_tunnel: Bool, distance: CommitDistance, speed: Speed) -> Plan {
  var picks = course.map(((site, heading)) => Pick { site, kind: :jump, heading, bend: 0 })
  if has_tunnel { picks[0].kind = :tunnel }
  var plan = plan_with(grid.scatter(picks), [])
  (plan.commit_distance, plan.dog_speed) = (distance, speed)
  plan
}

type Tenths = Int where 10 <= it <= 40

test "a turn's window holds just the progress at which a signal is in time" (
  course: Course,
  has_tunnel: Bool,
  tenths: Tenths,
  speed: Speed,
) {
  plan = plan_for(course, has_tunnel, 10 * tenths, speed)
  run = Run(plan)
  for i, ruling in run.rulings {
    window = ruling.window(run.dog)
    inside = List
      .filled_by(plan.finish() + 1, progress => progress)
      .filter(progress => window is some((from, to)) and from <= run.dog.time_of(progress) <= to)
    expect inside == room_by_trial(plan, run, i) and inside.is_empty() == (window is none)
  }
}

// The dog is on the jump's line at `crossing`, and isn't beyond it again before the bar. Its place
// is rounded across and down, which can move it by 2 cm.
fn expect_last_crossing(dog: Dog, jump: Obstacle, crossing: Int, bar: Int) {
  expect bar - crossing > 120
  for distance in crossing..bar {
    ahead = station(jump, 0.0).locate(dog.pose_at(dog.time_to_run(distance)).point).0
    expect ahead < 2.5 and (distance > crossing or ahead > -2.5)
  }
}

type Progress = Int where 0 <= it <= 300

test "on any course, a turn is flagged as the rule's own words say" (
  course: Course,
  has_tunnel: Bool,
  tenths: Tenths,
  spot: Point,
  cues: [(Progress, Cue); 8],
) {
  var bare = plan_for(course, has_tunnel, 10 * tenths, 550)
  bare.put_keyframe(stand(0, spot.x, spot.y))
  plan = with_cues(bare, cues.map(((progress, cue)) => (Int(progress), cue)))
  run = Run(plan)
  for i, rounding in run.dog.roundings {
    (number, is_wrap) = (rounding.turn.jump + 1, rounding.turn.kind == :wrap)
    bar = run.dog.distance_at_time(run.dog.time_of(100 * number))
    commits_at = run.rulings[i].commits_at
    if is_wrap {
      expect commits_at + 10 * tenths == bar
    } else {
      expect_last_crossing(run.dog, plan.obstacles[number - 1], commits_at + 10 * tenths, bar)
    }

    labels: List<Text> = if is_wrap { ["Turn to me", "Slow down"] } else { ["Send out"] }
    var is_in_time = false
    for k, keyframe in plan.route.keyframes {
      is_its_own = max(keyframe.progress.ceil_div(100), 1) == number
      if is_its_own
          and run.verdicts[k] == :counts
          and labels.has(keyframe.signal?.cue.label else "") {
        if run.dog.distance_at_time(run.stops[k].due) <= commits_at { is_in_time = true }
      }
    }

    expect run.flags.count(flag => flag == :missed_turn(i)) == (if is_in_time { 0 } else { 1 })
    expect run.dog.distance_at_time(run.time_of(:missed_turn(i))) == max(commits_at, 0)
  }
}
