import icons { Icon }
import widgets/menus { Menu, MenuItem }
import widgets/tabs
import ../rules/plan { Plan }
import ../samples
import ../state/document
import ../state/mode { Mode }
import ../state/plans
import ./help { Help }

pub view TopBar() {
  var shows_help = false

  <header class="top">
    <h1><Icon name={icons.paw_print}/>"Dog and Handler Paths"</h1>
    <tabs.Tabs
      id="modes"
      aria-label="Steps"
      items={Mode.all}
      selected={mode.current}
      on.select={mode.switch_to(value)}
    >
      view label(step) { {step.label} }
    </tabs.Tabs>
    <div class="tools">
      <PlansMenu/>
      <button
        class="icon ghost"
        aria-label="Undo"
        data-tip="Undo"
        disabled={not document.can_undo}
        on.click={document.undo()}
      >
        <Icon name={icons.undo_2}/>
      </button>
      <button
        class="icon ghost"
        aria-label="Redo"
        data-tip="Redo"
        disabled={not document.can_redo}
        on.click={document.redo()}
      >
        <Icon name={icons.redo_2}/>
      </button>
      <button class="icon ghost" aria-label="Help" data-tip="Help" on.click={@shows_help = true}>
        <Icon name={icons.circle_question_mark}/>
      </button>
    </div>
  </header>
  if @shows_help { <Help on.close={@shows_help = false}/> }
}

view PlansMenu() {
  // A new key replaces the field, so that the same file can be chosen again.
  var files_chosen = 0

  <Menu class="ghost" aria-label="Plans">
    view label() {
      <Icon name={icons.folder_open}/><span class="wide-only">"Plans"</span>
    }
    <MenuItem on.click={plans.start(Plan(""))}>"New, empty ring"</MenuItem>
    <MenuItem on.click={Window.click_match("#plan-file", 0)}>"Open a file…"</MenuItem>
    <MenuItem on.click={plans.save_file()}>"Save to a file"</MenuItem>
    <hr/>
    for sample in samples.all key sample.name {
      <MenuItem on.click={plans.start(sample)}>"Sample: {sample.name}"</MenuItem>
    }
  </Menu>
  <input
    id="plan-file"
    class="sr-only"
    type="file"
    accept=".json"
    tabindex="-1"
    aria-label="Plan file"
    key={@files_chosen}
    on.change={
      for file in event.files { plans.open_file(file) }
      @files_chosen += 1
    }
  />
}
