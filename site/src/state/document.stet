// The plan that's open, its history, and the run that follows from it.
import storage
import extra/undo { History }
import widgets/toasts
import ../rules/plan { Plan }
import ../rules/run { Run }
import ../samples

pub type Outcome = no_course | blocked(number: Int) | played(Run)

live saved = storage.slot("plan", samples.club_night, on.outside_change: forget_history())
var history = History<Plan>.new(max_steps: 200)

// The name is saved at each key, but a spell of typing is one step to undo.
var is_renaming = false

// While something is being dragged, the page shows this in place of what's saved.
var draft: Plan? = none

// Every edit begins with `preview`, which does nothing while this is set.
pub var is_locked = false

pub live plan: Plan = @draft else @saved.value
pub live outcome = play_out(@plan)
pub live run: Run? = if @outcome is :played(played) { played } else { none }
pub live can_undo = @history.can_undo()
pub live can_redo = @history.can_redo()
pub live is_unreadable = @saved.is_unreadable

fn play_out(open: Plan) -> Outcome {
  if open.obstacles.is_empty() { return :no_course }
  :played(Run(open) catch blocked { return :blocked(blocked.number) })
}

pub fn set_locked(is_locked: Bool) { @is_locked = is_locked }

// Shows a change without saving it. `keep` then makes all that was previewed one step to undo.
pub fn preview(make_change: fn(edit Plan)) {
  if @is_locked { return }
  var changed = @plan
  make_change(edit changed)
  @draft = changed
}

pub fn keep() {
  changed = @draft.take() else return
  if changed == @saved.value or catches_up() { return }
  renames = changed.differs_only_in_name(@saved.value)
  if not (renames and @is_renaming) { @history.record(@saved.value) }
  @is_renaming = renames
  @saved.set(changed)
}

pub fn discard() { @draft = none }

pub fn change(make_change: fn(edit Plan)) {
  preview(make_change)
  keep()
}

pub fn undo() { travel(is_back: true) }
pub fn redo() { travel(is_back: false) }

fn travel(is_back: Bool) {
  discard()
  if catches_up() { return }
  @is_renaming = false
  var current = copy @saved.value
  has_moved = if is_back { @history.undo(edit current) } else { @history.redo(edit current) }
  if has_moved { @saved.set(current) }
}

// A tab that's frozen doesn't hear what another saves, so every save looks first. If this finds a
// newer plan, that's shown, and the change that she made to the old one has to be dropped.
fn catches_up() -> Bool {
  shown = copy @saved.value
  @saved.read_again()
  if @saved.value == shown { return false }
  toasts.show("The plan had been changed in another tab. This is the latest, so try that again.")
  true
}

// Another tab has saved the plan, and an undo here would erase its work.
fn forget_history() {
  discard()
  @is_renaming = false
  @history.clear()
}
