// Starting another plan, and keeping plans in files.
import browser
import json
import widgets/dialog
import widgets/toasts
import ../rules/plan { Plan }
import ../samples
import ./document
import ./mode
import ./playback

// A plan with a keyframe at every progress is less than half this size.
const max_file_size = 1_000_000

pub action start(plan: Plan) {
  skip if running

  is_her_work = not document.plan.obstacles.is_empty() and not samples.all.has(document.plan)
  if is_her_work {
    detail = "This page holds one plan at a time. To keep this one, save it to a file first."
    if not await dialog.confirm(
      "Replace “{document.plan.title()}”?",
      detail: detail,
      accept: "Replace",
    ) {
      return
    }
  }

  mode.switch_to(if plan.obstacles.is_empty() { :course } else { :handling })
  document.change(open => open = plan)
  playback.rewind()
}

pub action open_file(file: File) {
  queue if running

  text = if Files.size(file) <= max_file_size { await Files.read_text(file) } else { none }
  if text is some(saved) and json.try_decode<Plan>(saved) is some(plan) {
    start(plan)
  } else {
    toasts.show("That file isn't a plan from this page.", kind: :error)
  }
}

pub fn save_file() {
  Files.download(File([json.encode(document.plan)], "{document.plan.title()}.json"))
}
