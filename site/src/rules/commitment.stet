// A turn needs a signal that fits it, before the dog commits. Distances are centimeters along the
// dog's track.
import ./dog { Dog, distances_keep_order }
import ./pace { Stop }
import ./plan { CommitDistance, Plan }
import ./route { Cue, Keyframe, Side, per_obstacle }
import ./signals { judge, reaches_dog }
import ./turn { Turn, TurnKind }
import ./wing { Rounding }

// This is about her earliest signal that fits.
pub type Timing = in_time(keyframe: Size) | too_late(keyframe: Size, shortfall: Int) | no_signal

// How she does at one turn, which the dog takes by `wing`. It commits `commit_distance` before the
// turn, at `commits_at`. That's negative if it's committed before it's released.
pub data Ruling {
  turn: Turn,
  wing: Side,
  commit_distance: CommitDistance,
  commits_at: Int,
  timing: Timing,
}

pub table calls_for(kind: TurnKind, cue: Cue) -> Bool {
  :wrap     | :turn_in or :slow_down => true
  :backside | :send_out              => true
  _         | _                      => false
}

// The keyframe has the right signal, which reaches the dog on its way to this jump.
pub spec fn fits(keyframe: Keyframe, stop: Stop, dog: Dog, turn: Turn) -> Bool {
  signal = keyframe.signal else return false
  is_right = if turn.kind == :wrap {
    signal.cue is :turn_in | :slow_down
  } else {
    signal.cue == :send_out
  }

  is_its_own = 100 * turn.jump < keyframe.progress <= 100 * (turn.jump + 1)
    or (turn.jump == 0 and keyframe.progress == 0)
  is_right and is_its_own and reaches_dog(stop, dog)
}

// How far the dog still has to run at this keyframe, to a wrap's bar or a backside's crossing.
pub spec fn notice(keyframe: Keyframe, dog: Dog, rounding: Rounding) -> Int {
  dog.turning_point(rounding) - dog.length_to_progress(keyframe.progress)
}

pub spec fn is_signaled_in_time(plan: Plan, dog: Dog, stops: [Stop], rounding: Rounding) -> Bool {
  any i, keyframe in plan.route.keyframes {
    i < stops.size
      and fits(keyframe, stops[i], dog, rounding.turn)
      and notice(keyframe, dog, rounding) >= plan.commit_distance
  }
}

// The ruling is on her earliest signal that fits, and what it says of that is true.
pub spec fn is_ruling_on(
  plan: Plan,
  dog: Dog,
  stops: [Stop],
  rounding: Rounding,
  ruling: Ruling,
) -> Bool {
  opaque

  keyframes = plan.route.keyframes
  judged = match ruling.timing {
    :in_time(i) | :too_late(i, _) => i
    :no_signal => keyframes.size
  }

  stops.size == keyframes.size
    and judged <= keyframes.size
    and ruling.turn == rounding.turn
    and ruling.wing == rounding.wing
    and ruling.commit_distance == plan.commit_distance
    and ruling.commits_at == dog.turning_point(rounding) - plan.commit_distance
    and (every i in 0..judged { not fits(keyframes[i], stops[i], dog, rounding.turn) })
    and (ruling.timing is :in_time(_)) == is_signaled_in_time(plan, dog, stops, rounding)
    and (ruling.timing == :no_signal
      or (judged < keyframes.size and fits(keyframes[judged], stops[judged], dog, rounding.turn)))
    and if ruling.timing is :too_late(_, shortfall) {
      shortfall > 0 and shortfall == plan.commit_distance - notice(keyframes[judged], dog, rounding)
    }
}

pub fn rule_on(rounding: Rounding, plan: Plan, dog: Dog, stops: [Stop]) -> Ruling {
  require stops.size == plan.route.keyframes.size
  claim is_ruling_on(plan, dog, stops, rounding, result)

  (keyframes, turn, commit_distance) = (plan.route.keyframes, rounding.turn, plan.commit_distance)
  commits_at = dog.distance_to_turn(rounding) - commit_distance
  unsignaled = Ruling { turn, wing: rounding.wing, commit_distance, commits_at, timing: :no_signal }
  for i, keyframe in keyframes {
    if is_meant_for(keyframe, turn) and judge(stops[i], dog) == :counts {
      // No later signal could give the dog more notice.
      prove every later in i..keyframes.size {
        dog.length_to_progress(keyframe.progress)
          <= dog.length_to_progress(keyframes[later].progress)
      } by {
        distances_keep_order(dog, keyframe.progress, keyframes[later].progress)
      }

      shortfall = dog.distance_to_progress(keyframe.progress) - commits_at
      return Ruling {
        ..unsignaled,
        timing: if shortfall > 0 { :too_late(i, shortfall) } else { :in_time(i) },
      }
    }
  }

  unsignaled
}

fn is_meant_for(keyframe: Keyframe, turn: Turn) -> Bool {
  signal = keyframe.signal else return false
  calls_for(turn.kind, signal.cue)
    and first_progress(turn) <= keyframe.progress <= (turn.jump + 1) * per_obstacle
}

fn first_progress(turn: Turn) -> Int {
  if turn.jump == 0 { 0 } else { turn.jump * per_obstacle + 1 }
}

pub fn Ruling.is_missed(self) -> Bool { @timing is not :in_time(_) }

// The moment at which the dog commits, or its release if it's committed by then.
pub fn Ruling.time(self, dog: Dog) -> Int {
  claim if @commits_at >= 0 { dog.covers(@commits_at, result) } else { result == 0 }

  dog.time_to_run(max(@commits_at, 0))
}

// The first and last moments at which a signal for this turn could be in time. The page calls it
// the stretch that's marked on the timeline. It's none if there's no room for a signal.
pub fn Ruling.window(self, dog: Dog) -> (Int, Int)? {
  for progress in first_progress(@turn)..=(@turn.jump + 1) * per_obstacle {
    if dog.distance_to_progress(progress) > @commits_at { break }
    time = dog.time_of(progress)
    if dog.tunnel_at(time) is none { return (time, @time(dog)) }
  }

  none
}
