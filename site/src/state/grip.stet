// Dragging, in the ring and on the timeline. A drag previews a change to whatever is selected, and
// that's kept at the drop, or discarded if the drag is interrupted.
import page
import extra/sortable/dragging
import ../rules/geometry { Point, ring_width }
import ../rules/obstacle { Obstacle, heading_near, site_near }
import ../rules/vector { Vector, bearing }
import ./document
import ./fingers
import ./keyframes
import ./obstacles

// A piece in the ring has the point that it's picked up from.
pub type Piece = keyframe(Point) | handler(Point) | timing | obstacle(Point) | dial(Point, Obstacle)

var held = Piece.timing
var pressed_at = Vector {}

// The browser sends a click after a drag too, if that ends on the piece where it began.
pub var was_drag = false

// A drag lasts only while the selection is what it was at the press.
live selection = (keyframes.selected, obstacles.selected)
var held_selection: (Size?, Size?) = (none, none)

live drag = dragging.drag<Piece>(
  on.lift: lift(value),
  on.follow: follow(),
  on.drop: document.keep(),
  on.cancel: document.discard(),
)

pub fn press(piece: Piece, event: PointerEvent) {
  if fingers.are_several { return }

  // The same press would otherwise pan the ring.
  event.stop_propagation()
  if @drag.begin(piece, event.handle, on_handle: true) {
    @pressed_at = in_ring(event.client_x, event.client_y)
    @held_selection = @selection
    @was_drag = false
  }
}

pub fn cancel() {
  @drag.stop()
  document.discard()
}

// The place on the grass that's under a point of the window.
pub fn in_ring(x: F64, y: F64) -> Vector {
  box = page.rect("#ring") else panic("the ring is on the page")
  Vector { x: x - box.x, y: y - box.y } * (F64(ring_width) / box.width)
}

fn lift(piece: Piece) {
  @held = piece
  @was_drag = true
  if piece is :handler(_) {
    keyframes.open_at_playhead()
    @held_selection = @selection
  }

  follow()
}

fn follow() {
  // A key or another pointer has selected something else, which mustn't jump to this pointer.
  if @selection != @held_selection { return cancel() }
  match @held {
    :keyframe(from) | :handler(from) =>
      keyframes.preview(keyframe => keyframe.point = carried(from))
    :timing => retime(@drag.pointer.x)
    :obstacle(from) => obstacles.preview(obstacle => obstacle.center = site_near(carried(from)))
    :dial(from, before) => {
      turn = bearing(before.center, carried(from)) - bearing(before.center, from)
      obstacles.preview(obstacle => obstacle.heading = heading_near(F64(before.heading) + turn))
    }
  }
}

// Where a point gets to if it moves as the pointer has.
fn carried(from: Point) -> Point {
  (Vector.at(from) + in_ring(@drag.pointer.x, @drag.pointer.y) - @pressed_at).point()
}

fn retime(x: F64) {
  (some(run), some(box)) = (document.run, page.rect(".lanes")) else return
  duration = run.dog.duration()
  progress =
    run.dog.progress_at(((x - box.x) / box.width * F64(duration)).to_int_clamped(0, duration))
  keyframes.preview(keyframe => keyframe.progress = progress)
}
