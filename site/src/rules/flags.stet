// What's wrong with a run.
import ./collisions { begins_at, collisions_of, never_collide }
import ./commitment { Ruling }
import ./dog { Dog }
import ./geometry { Point, Segment }
import ./obstacle { Shape, brushes }
import ./pace { Stop, leg_line }
import ./signals { Verdict }

// She needs this many centimeters between her line and an obstacle.
const half_shoulders = 25

// A leg is known by the index of the keyframe that it ends at. A route of just one keyframe has a
// leg 0, on which she stands there for the whole run. A turn is known by its place among the
// run's rulings. A late signal has no flag, since it's named by the leg that put her behind.
pub type Flag =
  | too_fast(leg: Size)
  | unseen_signal(keyframe: Size)
  | hits_obstacle(leg: Size, obstacle: Size)
  | hits_dog(time: Int)
  | missed_turn(turn: Size)

// What each flag says about a run.
pub spec fn is_deserved(
  flag: Flag,
  stops: [Stop],
  verdicts: [Verdict?],
  rulings: [Ruling],
  dog: Dog,
) -> Bool {
  match flag {
    :too_fast(leg) => leg < stops.size and stops[leg].is_too_fast
    :unseen_signal(i) => i < verdicts.size and verdicts[i] is some(:in_tunnel | :out_of_view)
    :hits_obstacle(leg, obstacle) => hits(stops, dog.track.shapes, leg, obstacle)
    :hits_dog(time) => 0 <= time <= dog.duration() and begins_at(dog, stops, time)
    :missed_turn(i) => i < rulings.size and rulings[i].timing is :too_late(_, _) | :no_signal
  }
}

pub fn flags_of(stops: [Stop], verdicts: [Verdict?], rulings: [Ruling], dog: Dog) -> List<Flag> {
  claim every flag: Flag {
    result.has(flag) == is_deserved(flag, stops, verdicts, rulings, dog)
  }

  claim if not result.any(flag => flag is :hits_dog(_)) { never_collide(dog, stops) }

  (legs, signals, turns) = (fast_legs(stops), unseen_signals(verdicts), missed_turns(rulings))
  (obstacles, collisions) = (blocked_legs(stops, dog.track.shapes), dog_collisions(stops, dog))
  prove every flag: Flag {
    if is_deserved(flag, stops, verdicts, rulings, dog) {
      legs.has(flag)
        or signals.has(flag)
        or obstacles.has(flag)
        or collisions.has(flag)
        or turns.has(flag)
    }
  }

  legs + signals + obstacles + collisions + turns
}

fn dog_collisions(stops: [Stop], dog: Dog) -> List<Flag> {
  claim every time in 0..=dog.duration() {
    if begins_at(dog, stops, time) { result.has(:hits_dog(time)) }
  }

  claim every flag in result {
    flag is :hits_dog(time) and 0 <= time <= dog.duration() and begins_at(dog, stops, time)
  }

  claim if result.is_empty() { never_collide(dog, stops) }

  collisions_of(dog, stops).map(time => Flag.hits_dog(time))
}

fn fast_legs(stops: [Stop]) -> List<Flag> {
  claim every i, stop in stops {
    if stop.is_too_fast { result.has(:too_fast(i)) }
  }

  claim every flag in result {
    flag is :too_fast(i) and i < stops.size and stops[i].is_too_fast
  }

  var flags = List<Flag>()
  for i, stop in stops {
    if stop.is_too_fast { flags.push(:too_fast(i)) }
  }

  flags
}

pub fn is_lost(verdict: Verdict?) -> Bool { verdict is not none and verdict != :counts }

fn is_unseen(verdict: Verdict?) -> Bool { verdict is some(:in_tunnel | :out_of_view) }

fn unseen_signals(verdicts: [Verdict?]) -> List<Flag> {
  claim every i, verdict in verdicts {
    if is_unseen(verdict) { result.has(:unseen_signal(i)) }
  }

  claim every flag in result {
    flag is :unseen_signal(i) and i < verdicts.size and is_unseen(verdicts[i])
  }

  var flags = List<Flag>()
  for i, verdict in verdicts {
    if is_unseen(verdict) { flags.push(:unseen_signal(i)) }
  }

  flags
}

fn missed_turns(rulings: [Ruling]) -> List<Flag> {
  claim every i, ruling in rulings {
    if ruling.is_missed() { result.has(:missed_turn(i)) }
  }

  claim every flag in result {
    flag is :missed_turn(i) and i < rulings.size and rulings[i].is_missed()
  }

  var flags = List<Flag>()
  for i, ruling in rulings {
    if ruling.is_missed() { flags.push(:missed_turn(i)) }
  }

  flags
}

// She runs within 25 cm of the obstacle on this leg, or stands there if it's her only keyframe.
pub spec fn hits(stops: [Stop], shapes: [Shape], leg: Int, obstacle: Int) -> Bool {
  opaque

  if not (0 <= leg < stops.size and 0 <= obstacle < shapes.size) { return false }
  if leg == 0 and stops.size > 1 { return false }
  from = if leg == 0 { stops[0].point } else { stops[leg - 1].point }
  brushes(25, Segment { from, to: stops[leg].point }, shapes[obstacle])
}

// Whether she'd be flagged just for standing there.
pub fn is_on(point: Point, shape: Shape) -> Bool {
  shape.is_within(half_shoulders, Segment { from: point, to: point })
}

fn blocked_legs(stops: [Stop], shapes: [Shape]) -> List<Flag> {
  claim every leg in 0..stops.size {
    every obstacle in 0..shapes.size {
      if hits(stops, shapes, leg, obstacle) { result.has(:hits_obstacle(leg, obstacle)) }
    }
  }

  claim every flag in result {
    flag is :hits_obstacle(leg, obstacle) and hits(stops, shapes, leg, obstacle)
  }

  var flags = List<Flag>()
  first_leg = if stops.size == 1 { 0 } else { 1 }
  for leg in first_leg..stops.size {
    line = leg_line(stops, leg)
    for obstacle, shape in shapes {
      if shape.is_within(half_shoulders, line) { flags.push(:hits_obstacle(leg, obstacle)) }
    }
  }

  flags
}
