// A planner for an agility run, which shows the dog and its handler on one timeline.
import widgets/dialog
import widgets/tabs
import widgets/toasts
import widgets/tooltips
import ./state/commands
import ./state/document
import ./state/grip
import ./state/mode
import ./state/screen
import ./views/sheet { Sheet }
import ./views/top_bar { TopBar }
import ./views/workbench { NoRun, Workbench }

view Page() {
  <div class="app" on.mount={grip.watch_fingers()} on.keydown={commands.press(event)}>
    <TopBar/>
    <main>
      <tabs.Panel id="modes">
        if mode.current != :walk {
          <Workbench/>
        } else if document.run is some(run) {
          <Sheet plan={document.plan} run={run} layout={screen.layout}/>
        } else {
          <NoRun/>
        }
      </tabs.Panel>
    </main>
    <dialog.ConfirmDialog/>
    <toasts.ToastList/>
    <tooltips.Tooltips/>
  </div>
}
