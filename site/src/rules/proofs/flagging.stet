// Why a run that has no flags is safe.
part of run

proof fn no_flags_is_safe(plan: Plan, run: Run) {
  require follows(plan, run.dog, run.stops)
  require if run.flags.is_empty() { never_collide(run.dog, run.stops) }

  claim if run.flags.is_empty() { is_safe(run) }

  if run.flags.is_empty() {
    prove every i in 0..run.stops.size { not run.flags.has(:too_fast(i)) }
    prove every leg in 0..run.stops.size {
      every obstacle in 0..run.dog.track.shapes.size {
        not hits(run.stops, run.dog.track.shapes, leg, obstacle)
      }
    } by {
      prove not run.flags.has(:hits_obstacle(leg, obstacle))
    }

    pace.easy_legs_keep_her_on_time(run.stops, plan.handler_speed)
  }
}
