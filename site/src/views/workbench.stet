// The ring with the timeline under it, and a panel beside them.
import ../rules/turn { turns_of }
import ../state/document
import ../state/mode
import ./course_editor { CourseEditor }
import ./keyframe_editor { KeyframeEditor }
import ./report { Figures, Flags, Speeds }
import ./ring { Ring }
import ./timeline { Timeline }
import ./transport { Transport }

pub view Workbench() {
  <div class="workbench">
    <div class="stage">
      <Ring/>
      <div class="deck">
        if document.run is some(run) {
          <Transport run={run}/>
          <Timeline run={run}/>
        } else {
          <NoRun/>
        }
      </div>
    </div>
    <aside class="panel">
      if document.is_unreadable {
        <p role="alert">"Your saved plan couldn't be read, so this is a sample."</p>
      }
      if mode.current == :course { <CourseEditor/> } else { <HandlingPanel/> }
    </aside>
  </div>
}

view HandlingPanel() {
  <Speeds/>
  if document.run is some(run) {
    <Figures run={run}/>
    <KeyframeEditor run={run}/>
    <Flags run={run}/>
  }
}

pub view NoRun() {
  <div class="no-run" role="status">
    if document.outcome is :blocked(number) {
      <h2>"The dog has no clean way to take obstacle {number}"</h2>
      if turns_of(document.plan.obstacles)
          .any(turn => turn.jump + 1 == number and turn.chosen is not none) {
        <p>"Select it and choose another wing, or give it more room."</p>
      } else {
        <p>"Give it, and the one before it, more room."</p>
      }
    } else {
      <h2>"The ring is empty"</h2>
      <p>"Add a jump or a tunnel, and the run will appear here."</p>
    }
    if mode.current != :course {
      <button on.click={mode.switch_to(:course)}>"Edit the course"</button>
    }
  </div>
}
