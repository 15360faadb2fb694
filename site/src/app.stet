// A planner for an agility run, which shows the dog and its handler on one timeline.
import icons { Icon }
import widgets/tooltips
import ./state/document
import ./state/grip
import ./views/keyframe_editor { KeyframeEditor }
import ./views/report { Figures, Flags, Speeds }
import ./views/ring { Ring }
import ./views/timeline { Timeline }
import ./views/transport { Transport }

view Page() {
  <div class="app" on.keydown.escape={grip.cancel()}>
    <header class="top">
      <h1><Icon name={icons.paw_print}/>"Dog and Handler Paths"</h1>
      <div class="tools">
        <button
          class="icon ghost"
          aria-label="Undo"
          data-tip="Undo"
          disabled={not document.can_undo}
          on.click={document.undo()}
        >
          <Icon name={icons.undo_2}/>
        </button>
        <button
          class="icon ghost"
          aria-label="Redo"
          data-tip="Redo"
          disabled={not document.can_redo}
          on.click={document.redo()}
        >
          <Icon name={icons.redo_2}/>
        </button>
      </div>
    </header>
    <main class="workbench">
      <div class="stage">
        <Ring/>
        if document.run is some(run) {
          <div class="deck"><Transport run={run}/><Timeline run={run}/></div>
        }
      </div>
      <aside class="panel">
        if document.is_unreadable {
          <p role="alert">"Your saved plan couldn't be read, so this is a sample."</p>
        }
        <Speeds/>
        if document.run is some(run) {
          <Figures run={run}/>
          <KeyframeEditor run={run}/>
          <Flags run={run}/>
        }
      </aside>
    </main>
    <tooltips.Tooltips/>
  </div>
}
