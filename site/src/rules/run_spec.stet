// What the claims in run.stet mean. None of this is ever run, and it's written apart from the code
// that it describes, so that one slip can't change both.
part of run

// The frame has both of them where they are at this time.
spec fn shows(frame: Frame, dog: Dog, stops: [Stop], time: Int) -> Bool {
  opaque

  frame.time == time
    and dog.has_pose(time, frame.dog)
    and pace.is_her_place(stops, time, frame.handler)
}

// There's a stop for each keyframe, and she keeps to them as well as her top speed allows.
spec fn follows(plan: Plan, dog: Dog, stops: [Stop]) -> Bool {
  stops.size == plan.route.keyframes.size
    and every i, keyframe in plan.route.keyframes {
      stops[i].point == keyframe.point and dog.gets_to(keyframe.progress, stops[i].due)
    }
    and stops[0].arrives == stops[0].due
    and not stops[0].is_too_fast
    and every i in 1..stops.size { pace.is_paced(stops[i - 1], stops[i], plan.handler_speed) }
}

spec fn are_verdicts_of(plan: Plan, dog: Dog, stops: [Stop], verdicts: [Verdict?]) -> Bool {
  verdicts.size == plan.route.keyframes.size
    and stops.size == verdicts.size
    and every i, keyframe in plan.route.keyframes {
      if keyframe.signal is none {
        verdicts[i] is none
      } else {
        verdicts[i] == signals.judge(stops[i], dog)
          and (verdicts[i] == :counts) == signals.reaches_dog(stops[i], dog)
      }
    }
}

spec fn are_rulings_of(plan: Plan, dog: Dog, stops: [Stop], rulings: [Ruling]) -> Bool {
  rulings.size == dog.roundings.size
    and every i, rounding in dog.roundings { is_ruling_on(plan, dog, stops, rounding, rulings[i]) }
}

// A leg is flagged just when it's beyond her top speed.
spec fn flags_fast_legs(plan: Plan, run: Run) -> Bool {
  opaque

  keyframes = plan.route.keyframes
  run.stops.size == keyframes.size and every leg in 1..keyframes.size {
    time = run.stops[leg].due - run.stops[leg - 1].due
    run.flags.has(:too_fast(leg))
      == not pace.can_run(keyframes[leg - 1].point, keyframes[leg].point, time, plan.handler_speed)
  }
}

// A keyframe is flagged just when she's there on time with a signal that can't reach the dog.
spec fn flags_unseen_signals(plan: Plan, run: Run) -> Bool {
  opaque

  run.stops.size == plan.route.keyframes.size and every i, keyframe in plan.route.keyframes {
    run.flags.has(:unseen_signal(i))
      == (keyframe.signal is not none
        and run.stops[i].arrives <= run.stops[i].due
        and not signals.reaches_dog(run.stops[i], run.dog))
  }
}

// Each signal that she's late for is named by one flag and no other, with how late she really is.
spec fn names_late_signals(plan: Plan, run: Run) -> Bool {
  opaque

  run.stops.size == plan.route.keyframes.size and every i, stop in run.stops {
    if plan.route.keyframes[i].signal is not none and stop.arrives > stop.due {
      any leg in 0..run.stops.size { names_alone(run, leg, i) }
    }
  }
}

spec fn names_alone(run: Run, leg: Size, keyframe: Int) -> Bool {
  stop = run.stops[keyframe]
  run.flags.has(:too_fast(leg))
    and (any late in run.late_signals(leg) {
      late.keyframe == keyframe and late.milliseconds == stop.arrives - stop.due
    })
    and every other in 0..run.stops.size {
      other == leg or every late in run.late_signals(other) { late.keyframe != keyframe }
    }
}

spec fn flags_missed_turns(plan: Plan, run: Run) -> Bool {
  opaque

  every i, rounding in run.dog.roundings {
    run.flags.has(:missed_turn(i)) == not is_signaled_in_time(plan, run.dog, run.stops, rounding)
  }
}

spec fn is_safe(run: Run) -> Bool {
  opaque

  (every stop in run.stops { stop.arrives == stop.due })
    and never_collide(run.dog, run.stops)
    and (every leg in 0..run.stops.size {
      every obstacle in 0..run.dog.track.shapes.size {
        not hits(run.stops, run.dog.track.shapes, leg, obstacle)
      }
    })
}
