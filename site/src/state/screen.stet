// How large the ring's marks are drawn on this screen.
import ../rules/labels { Scale }

pub var scale = current_scale()

// styles/ring.css has the same query.
fn current_scale() -> Scale {
  if Window.matches_media("screen and (width < 40rem)") { :phone } else { :usual }
}

task follow_width {
  loop {
    await Window.wait_for(["resize", "afterprint"])
    @scale = current_scale()
  }
}
