// How the open plan is laid out on this screen.
import ../rules/labels { Scale }
import ../rules/layout { Layout }
import ./document

pub var scale = current_scale()
pub live layout = Layout(document.plan, document.run, @scale)

// styles/ring.css has the same query.
fn current_scale() -> Scale {
  if Window.matches_media("screen and (width < 40rem)") { :phone } else { :usual }
}

task follow_width {
  loop {
    await Window.wait_for(["resize", "afterprint"])
    @scale = current_scale()
  }
}
