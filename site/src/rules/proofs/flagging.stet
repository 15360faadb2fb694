// Why a run that has no flags is safe, and why every late signal is named.
part of run

proof fn no_flags_is_safe(plan: Plan, run: Run) {
  require follows(plan, run.dog, run.stops)
  require if run.flags.is_empty() { never_collide(run.dog, run.stops) }

  claim if run.flags.is_empty() { is_safe(run) }

  if run.flags.is_empty() {
    prove every i in 0..run.stops.size { not run.flags.has(:too_fast(i)) }
    prove every leg in 0..run.stops.size {
      every obstacle in 0..run.dog.track.shapes.size {
        not hits(run.stops, run.dog.track.shapes, leg, obstacle)
      }
    } by {
      prove not run.flags.has(:hits_obstacle(leg, obstacle))
    }

    pace.easy_legs_keep_her_on_time(run.stops, plan.handler_speed)
  }
}

proof fn no_late_signal_is_lost(plan: Plan, run: Run) {
  require follows(plan, run.dog, run.stops)
  require are_verdicts_of(plan, run.dog, run.stops, run.verdicts)

  claim names_late_signals(plan, run)

  prove every i, stop in run.stops {
    if plan.route.keyframes[i].signal is not none and stop.arrives > stop.due {
      any leg in 0..run.stops.size { names_alone(run, leg, i) }
    }
  } by {
    if plan.route.keyframes[i].signal is not none and stop.arrives > stop.due {
      // The leg from the last keyframe that she reached on time has to be too fast.
      leg = (run.stops[..i].find_last_where(earlier => earlier.arrives <= earlier.due) else 0) + 1
      pace.falls_behind_on_a_fast_leg(run.stops[leg - 1], run.stops[leg], plan.handler_speed)
      prove run.verdicts[i] is some(:late(time)) and time == stop.arrives - stop.due
      prove names_alone(run, leg, i)
    }
  }
}
