// The plan that's open, and the run that follows from it.
import storage
import ../rules/plan { Plan }
import ../rules/run { Run }
import ../samples

pub type Outcome = no_course | blocked(number: Int) | played(Run)

live saved = storage.slot("plan", samples.club_night)

pub live plan: Plan = @saved.value
pub live outcome = play_out(@plan)
pub live run: Run? = if @outcome is :played(played) { played } else { none }

fn play_out(open: Plan) -> Outcome {
  if open.obstacles.is_empty() { return :no_course }
  :played(Run(open) catch blocked { return :blocked(blocked.number) })
}
