import icons { Icon }
import widgets/tabs
import ../state/document
import ../state/mode { Mode }

pub view TopBar() {
  <header class="top">
    <h1><Icon name={icons.paw_print}/>"Dog and Handler Paths"</h1>
    <tabs.Tabs
      id="modes"
      aria-label="Steps"
      items={Mode.all}
      selected={mode.current}
      on.select={mode.switch_to(value)}
    >
      view label(step) { {step.label} }
    </tabs.Tabs>
    <div class="tools">
      <button
        class="icon ghost"
        aria-label="Undo"
        data-tip="Undo"
        disabled={not document.can_undo}
        on.click={document.undo()}
      >
        <Icon name={icons.undo_2}/>
      </button>
      <button
        class="icon ghost"
        aria-label="Redo"
        data-tip="Redo"
        disabled={not document.can_redo}
        on.click={document.redo()}
      >
        <Icon name={icons.redo_2}/>
      </button>
    </div>
  </header>
}
