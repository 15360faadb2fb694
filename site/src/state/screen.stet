// How the open plan is laid out on this screen.
import page
import ../rules/geometry { ring_width }
import ../rules/labels { Scale }
import ../rules/layout { Layout }
import ../rules/vector { Vector }
import ./document

pub var scale = current_scale()
pub live layout = Layout(document.plan, document.run, @scale)

// The place on the grass that's under a point of the window.
pub fn in_ring(x: F64, y: F64) -> Vector {
  box = page.rect("#ring") else panic("the ring is on the page")
  Vector { x: x - box.x, y: y - box.y } * (F64(ring_width) / box.width)
}

// styles/ring.css has the same query.
fn current_scale() -> Scale {
  if Window.matches_media("screen and (width < 40rem)") { :phone } else { :usual }
}

task follow_width {
  loop {
    await Window.wait_for(["resize", "afterprint"])
    @scale = current_scale()
  }
}
