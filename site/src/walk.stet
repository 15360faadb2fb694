// The route as directions, to follow on foot while walking the course without the dog.
import fields
import ./advice { Advice, advise }
import ./phrase { Phrase, naming }
import ./rules/flags { Flag }
import ./rules/geometry { Point }
import ./rules/obstacle { Obstacle }
import ./rules/pace { Stop, speed_needed }
import ./rules/plan { Plan }
import ./rules/route { letter }
import ./rules/run { Run }
import ./rules/sides { Crossing }
import ./rules/vector { Vector, bearing, turn_between }
import ./words

pub const pace_length = 75

// There's one of these for each keyframe.
pub data Direction {
  letter: Text,
  way: Text,
  place: Phrase,
  dog: Phrase,
  signal: Text,
  crossings: List<Phrase>,
  warnings: List<Advice>,
}

pub Direction is fields.Fields

pub fn directions(plan: Plan, run: Run) -> List<Direction> {
  flags = run.flags_in_order().map(flag => (leg_of(run, flag), flag))
  crossings = run.crossings.map(crossing => (leg_of_crossing(run, crossing), crossing))
  List.filled_by(run.stops.size, i => Direction {
    letter: letter(i),
    way: way_to(run.stops, i),
    place: place_of(run.stops[i].point, plan.obstacles),
    dog: dog_at(run, run.stops[i].due),
    signal: plan.route.keyframes[i].signal.map(
      signal => "{signal.cue.label}, {signal.hand.name} hand"
    ) else "",
    crossings: crossings
      .filter(((leg, _)) => leg == i)
      .map(((_, crossing)) => describe(run, crossing)),
    warnings: flags.filter(((leg, _)) => leg == i).map(((_, flag)) => advise(run, flag)),
  })
}

// There's a line for each turn, with the wing that the dog really takes.
pub fn turns(run: Run) -> List<Phrase> {
  run.rulings.map(ruling => {
    (turn, wing) = (ruling.turn, ruling.wing)
    signal = match ruling.timing {
      :in_time(keyframe) => "on signal {letter(keyframe)}"
      :too_late(_, _) | :no_signal => "with no signal in time"
    }

    naming("Jump", turn.jump + 1)
      .followed_by(": {turn.kind.name} by the {wing.name} wing, {signal}")
  })
}

// Whatever happens after her last keyframe is listed with it.
fn leg_at(run: Run, time: Int) -> Int {
  run.stops.find_where(stop => stop.arrives >= time) else (run.stops.size - 1)
}

fn leg_of(run: Run, flag: Flag) -> Int {
  match flag {
    :too_fast(i) | :unseen_signal(i) | :hits_obstacle(i, _) => i
    :hits_dog(_) | :missed_turn(_) => leg_at(run, run.time_of(flag))
  }
}

// She may have stopped by the frame that shows a crossing which she ran. That one is listed with
// the leg that brought her there, and not with her wait.
fn leg_of_crossing(run: Run, crossing: Crossing) -> Int {
  leg = leg_at(run, crossing.time)
  if run.is_on_the_spot(crossing) { return leg }
  run.stops[..leg].find_last_where(stop => stop.point != run.stops[leg].point).map(i => i + 1)
    else 0
}

fn describe(run: Run, crossing: Crossing) -> Phrase {
  order = if run.is_on_the_spot(crossing) {
    "Stay put and change hands (crossing {crossing.kind.label})"
  } else {
    "Cross {crossing.kind.label}"
  }

  words.whereabouts(run.dog, crossing.time).led_by("{order}, with the dog ")
}

fn dog_at(run: Run, time: Int) -> Phrase {
  whereabouts = words.whereabouts(run.dog, time)
  side = run.side_at(time) else return whereabouts
  whereabouts.followed_by(", on your {side.name}")
}

fn way_to(stops: [Stop], i: Size) -> Text {
  if i == 0 { return "Start here" }
  (from, to) = (stops[i - 1], stops[i])
  if from.point == to.point { return "Stay where you are" }

  paces = max((from.point.distance(to.point) + pace_length / 2) / pace_length, 1)
  speed = speed_needed(from, to).map(needed => " ({words.speed(needed)})") else ""
  earlier = stops[..i].last_where(stop => stop.point != from.point)
  turn = earlier.map(
    before => turn_between(bearing(before.point, from.point), bearing(from.point, to.point))
  )
  "{turn.map(steering) else "Set off"}, {paces.with_noun("pace")}{speed}"
}

fn steering(degrees: F64) -> Text {
  side = if degrees > 0.0 { "right" } else { "left" }
  if degrees.abs() < 15.0 { return "Straight on" }
  if degrees.abs() < 60.0 { return "Bear {side}" }
  if degrees.abs() < 135.0 { "Turn {side}" } else { "Turn back {side}" }
}

// A jump or one end of a tunnel, and the way that the dog goes through it.
type Landmark { name: Phrase, point: Point, heading: F64 }

fn landmarks(obstacles: [Obstacle]) -> List<Landmark> {
  var found = List<Landmark>()
  for i, obstacle in obstacles {
    name = naming(obstacle.kind.name, i + 1)
    parts: List<(Phrase, F64)> = match obstacle.kind {
      :jump => [(name, 0.0)]
      :tunnel => [
        (name.followed_by("'s entry"), -obstacle.reach()),
        (name.followed_by("'s exit"), obstacle.reach()),
      ]
    }

    for (part, along) in parts {
      found.push(Landmark {
        name: part,
        point: obstacle.point_at(along),
        heading: obstacle.heading_at(along),
      })
    }
  }

  found
}

// Left and right are the dog's, as it takes the nearest obstacle.
fn place_of(point: Point, obstacles: [Obstacle]) -> Phrase {
  nearest = landmarks(obstacles).min_by(landmark => landmark.point.distance(point))
    else panic("a run has an obstacle")
  offset = Vector.facing(bearing(nearest.point, point) - nearest.heading)
    * F64(nearest.point.distance(point))
  parts = [
    measure(offset.x, "past", "before"),
    measure(offset.y, "right of", "left of"),
  ].filter_map(part => part)
  nearest.name.led_by(if parts.is_empty() { "at " } else { "{parts.join(" and ")} " })
}

// Nobody can pace out less than this many centimeters, so it's left unsaid.
const too_small = 25.0

fn measure(length: F64, if_positive: Str, if_negative: Str) -> Text? {
  if length.abs() < too_small { return none }
  "{words.meters(length.abs().round().to_int_clamped())} {if length > 0.0 { if_positive } else { if_negative }}"
}
