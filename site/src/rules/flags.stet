// What's wrong with a run.
import ./obstacle { Shape }
import ./pace { Stop, leg_line }
import ./signals { Verdict }

// She needs this many centimeters between her line and an obstacle.
const half_shoulders = 25

// A leg is known by the index of the keyframe that it ends at. A route of just one keyframe has a
// leg 0, on which she stands there for the whole run.
pub type Flag =
  | too_fast(leg: Size)
  | lost_signal(keyframe: Size)
  | hits_obstacle(leg: Size, obstacle: Size)
  | hits_dog(frame: Size)

pub fn fast_legs(stops: [Stop]) -> List<Flag> {
  claim every i, stop in stops {
    if stop.is_too_fast { result.has(:too_fast(i)) }
  }

  var flags = List<Flag>()
  for i, stop in stops {
    if stop.is_too_fast { flags.push(:too_fast(i)) }
  }

  flags
}

pub fn is_lost(verdict: Verdict?) -> Bool { verdict is not none and verdict != :counts }

pub fn lost_signals(verdicts: [Verdict?]) -> List<Flag> {
  claim every i, verdict in verdicts {
    if is_lost(verdict) { result.has(:lost_signal(i)) }
  }

  var flags = List<Flag>()
  for i, verdict in verdicts {
    if is_lost(verdict) { flags.push(:lost_signal(i)) }
  }

  flags
}

pub fn blocked_legs(stops: [Stop], shapes: [Shape]) -> List<Flag> {
  var flags = List<Flag>()
  first_leg = if stops.size == 1 { 0 } else { 1 }
  for leg in first_leg..stops.size {
    line = leg_line(stops, leg)
    for obstacle, shape in shapes {
      if shape.is_within(half_shoulders, line) { flags.push(:hits_obstacle(leg, obstacle)) }
    }
  }

  flags
}
