// A planner for an agility run, which shows the dog and its handler on one timeline.
import widgets/tabs
import widgets/toasts
import widgets/tooltips
import ./state/grip
import ./views/top_bar { TopBar }
import ./views/workbench { Workbench }

view Page() {
  <div class="app" on.keydown.escape={grip.cancel()}>
    <TopBar/>
    <main><tabs.Panel id="modes"><Workbench/></tabs.Panel></main>
    <toasts.ToastList/>
    <tooltips.Tooltips/>
  </div>
}
