// A planner for an agility run, which shows the dog and its handler on one timeline.
import icons { Icon }
import widgets/tooltips
import ./state/document
import ./views/ring { Ring }
import ./views/timeline { Timeline }
import ./views/transport { Transport }

view Page() {
  <div class="app">
    <header class="top">
      <h1><Icon name={icons.paw_print}/>"Dog and Handler Paths"</h1>
    </header>
    <main class="workbench">
      <div class="stage">
        <Ring/>
        if document.run is some(run) {
          <div class="deck"><Transport run={run}/><Timeline run={run}/></div>
        }
      </div>
    </main>
    <tooltips.Tooltips/>
  </div>
}
