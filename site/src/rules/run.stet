// A plan, played out. The page shows nothing about a run that doesn't come from here.
import ./behind { LateSignal, are_late_signals_of, late_signals_of }
import ./collisions { never_collide }
import ./commitment { Ruling, is_ruling_on, is_signaled_in_time, rule_on }
import ./dog { Dog }
import ./flags { Flag, flags_of, hits, is_deserved }
import ./frame { Frame, frame_count, latest_frame, moment_of }
import ./pace { Target, Stop }
import ./plan { Plan }
import ./route { Side }
import ./sides { Crossing, are_crossings_of, are_sides_of, changes_at, crossings_of, sides_of }
import ./signals { Verdict }

part run_spec, proofs/flagging

// `stops` and `verdicts` have an item for each keyframe, `rulings` has one for each of the dog's
// roundings, and `sides` has one for each frame.
pub type Run {
  pub readonly dog: Dog,
  pub readonly stops: List<Stop>,
  pub readonly verdicts: List<Verdict?>,
  pub readonly rulings: List<Ruling>,
  pub readonly frames: List<Frame>,
  pub readonly sides: List<Side?>,
  pub readonly crossings: List<Crossing>,
  pub readonly flags: List<Flag>,
}
  // She's on her first keyframe when the dog is released.
  claim @stops.size > 0 and @stops[0].arrives == 0
  claim @verdicts.size == @stops.size
  // There's a frame every 20 ms and at the finish, and each shows where they both are then.
  claim 20 * (@frames.size - 2) < @dog.duration() <= 20 * (@frames.size - 1)
  claim every i, frame in @frames { shows(frame, @dog, @stops, min(20 * i, @dog.duration())) }
  // The sides and the crossings are those of these frames.
  claim are_sides_of(@frames, @sides)
  claim are_crossings_of(@frames, @sides, @crossings)
  // She's never asked to change hands twice within a second.
  claim every later in 0..@sides.size {
    every earlier in 0..later {
      if changes_at(@sides, earlier) and changes_at(@sides, later) {
        min(20 * later, @dog.duration()) - 20 * earlier >= 1000
      }
    }
  }
  // Everything that's wrong is flagged, and nothing else is.
  claim every flag: Flag {
    @flags.has(flag) == is_deserved(flag, @stops, @verdicts, @rulings, @dog)
  }

// Fails if the dog has no clean way round the course.
pub fn Run.new(plan: Plan) -> Run {
  require not plan.obstacles.is_empty()

  // The rules are applied to this plan's own obstacles, keyframes and speeds.
  claim if succeeds { result.dog.runs(plan.obstacles, plan.dog_speed) }
  claim if succeeds { follows(plan, result.dog, result.stops) }

  // Each verdict is on its own keyframe's signal.
  claim if succeeds {
    are_verdicts_of(plan, result.dog, result.stops, result.verdicts)
  }

  // Every bad leg and signal is flagged, and no good one is.
  claim if succeeds { flags_fast_legs(plan, result) }
  claim if succeeds { flags_unseen_signals(plan, result) }

  // No late signal goes unmentioned, or is mentioned twice.
  claim if succeeds { names_late_signals(plan, result) }

  // A turn is flagged just when no fitting signal comes in time, and she's told the truth about it.
  claim if succeeds {
    are_rulings_of(plan, result.dog, result.stops, result.rulings)
  }

  claim if succeeds { flags_missed_turns(plan, result) }

  // There's no moment at which she can find herself in the dog's way without a flag to say so.
  claim if succeeds and not result.flags.any(flag => flag is :hits_dog(_)) {
    never_collide(result.dog, result.stops)
  }

  // She's never told that all is clear, when she'd be late anywhere or run into anything.
  claim if succeeds and result.flags.is_empty() { is_safe(result) }

  dog = Dog(plan.obstacles, plan.dog_speed)
  stops = stops_of(plan, dog)
  verdicts = verdicts_of(plan, dog, stops)
  rulings = rulings_of(plan, dog, stops)
  frames = List.filled_by(frame_count(dog), i => frame_at(dog, stops, moment_of(i, dog)))
  sides = sides_of(frames)
  flags = flags_of(stops, verdicts, rulings, dog)
  run = Run {
    dog,
    stops,
    verdicts,
    rulings,
    crossings: crossings_of(frames, sides),
    frames,
    sides,
    flags,
  }

  proof no_flags_is_safe(plan, run)
  proof no_late_signal_is_lost(plan, run)
  run
}

fn stops_of(plan: Plan, dog: Dog) -> List<Stop> {
  claim follows(plan, dog, result)
  claim result[0].arrives == 0

  targets = plan.route.keyframes.map(keyframe => Target {
    point: keyframe.point,
    due: dog.time_of(keyframe.progress),
  })

  pace.schedule(targets, plan.handler_speed)
}

fn verdicts_of(plan: Plan, dog: Dog, stops: [Stop]) -> List<Verdict?> {
  require stops.size == plan.route.keyframes.size
  claim are_verdicts_of(plan, dog, stops, result)

  keyframes = plan.route.keyframes
  List.filled_by(keyframes.size, i => keyframes[i].signal.map(_ => signals.judge(stops[i], dog)))
}

fn rulings_of(plan: Plan, dog: Dog, stops: [Stop]) -> List<Ruling> {
  require stops.size == plan.route.keyframes.size
  claim are_rulings_of(plan, dog, stops, result)

  dog.roundings.map(rounding => rule_on(rounding, plan, dog, stops))
}

fn frame_at(dog: Dog, stops: [Stop], time: Int) -> Frame {
  claim if stops.size > 0 and stops[0].arrives <= time { shows(result, dog, stops, time) }

  Frame { time, dog: dog.pose_at(time), handler: pace.place_at(stops, time) }
}

pub fn Run.at(self, time: Int) -> Frame {
  claim if time >= 0 { shows(result, @dog, @stops, time) }

  frame_at(@dog, @stops, time)
}

pub fn Run.side_at(self, time: Int) -> Side? {
  claim if 0 <= time < @dog.duration() { result == @sides[time / 20] }
  claim if time >= @dog.duration() { result == @sides[@sides.size - 1] }

  @sides[latest_frame(time, @dog)]
}

// The dog changes sides by itself, while she waits.
pub fn Run.is_on_the_spot(self, crossing: Crossing) -> Bool {
  @frames[crossing.made - 1..=crossing.made].all(frame => pace.is_waiting(@stops, frame.time))
}

// The moment at which a flag is best seen.
pub fn Run.time_of(self, flag: Flag) -> Int {
  match flag {
    :too_fast(i) | :unseen_signal(i) | :hits_obstacle(i, _) => @stops[i].due
    :hits_dog(time) => time
    :missed_turn(i) => @rulings[i].time(@dog)
  }
}

pub fn Run.flags_in_order(self) -> List<Flag> {
  claim is_permutation(result, @flags)
  claim every i in 1..result.size { @time_of(result[i - 1]) <= @time_of(result[i]) }

  @flags.sorted_by(flag => @time_of(flag))
}

// The late signals that a leg's flag names.
pub fn Run.late_signals(self, leg: Size) -> List<LateSignal> {
  require leg < @stops.size
  claim are_late_signals_of(leg, @stops, @verdicts, result)
  claim never panics

  late_signals_of(leg, @stops, @verdicts)
}

pub fn Run.handler_distance(self) -> Int {
  var total = 0
  for i in 1..@stops.size { total += @stops[i - 1].point.distance(@stops[i].point) }
  total
}
