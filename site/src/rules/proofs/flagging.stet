// What a run's flags mean for the plan that it came from.
part of run

proof fn flags_are_fair(plan: Plan, run: Run) {
  require follows(plan, run.dog, run.stops)
    and are_verdicts_of(plan, run.dog, run.stops, run.verdicts)
  claim flags_fast_legs(plan, run)
  claim flags_lost_signals(plan, run)
}

proof fn no_flags_is_safe(plan: Plan, run: Run) {
  require follows(plan, run.dog, run.stops)
  require if run.flags.is_empty() { never_collide(run.frames) }

  claim if run.flags.is_empty() { is_safe(run) }

  if run.flags.is_empty() {
    prove every i in 0..run.stops.size { not run.flags.has(:too_fast(i)) }
    prove every leg in 0..run.stops.size {
      every obstacle in 0..run.dog.track.shapes.size {
        not hits(run.stops, run.dog.track.shapes, leg, obstacle)
      }
    } by {
      prove not run.flags.has(:hits_obstacle(leg, obstacle))
    }

    pace.easy_legs_keep_her_on_time(run.stops, plan.handler_speed)
  }
}
