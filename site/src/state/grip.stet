// Dragging, in the ring and on the timeline, and the fingers that can interrupt it.
//
// - A drag starts when a piece is pressed and the pointer then moves. The press selects the piece,
//   and each move previews a change to it.
// - It ends when the pointer lifts, and the change is kept as one step to undo.
// - It goes back if the browser takes the pointer away, a second finger lands, another piece is
//   selected, or `cancel` is called, as it is for every shortcut and change of tab.
import browser
import page
import extra/sortable/dragging
import ../rules/geometry { Point }
import ../rules/obstacle { Obstacle, heading_near, site_near }
import ../rules/vector { Vector, bearing }
import ./document
import ./keyframes
import ./obstacles
import ./screen

// A piece in the ring has the point that it's picked up from.
type Piece = keyframe(Point) | handler(Point) | timing | obstacle(Point) | dial(Point, Obstacle)

// A hold on a piece, with where the pointer was and what was selected when it was taken.
type Hold { piece: Piece, pressed_at: Vector, selection: (Size?, Size?) }

// What the latest press went on to drag. It's none until the pointer moves, and outlasts the drop.
var dragged: Hold? = none

var fingers_down = Set<Int>()

live selection = (keyframes.selected, obstacles.selected)

live drag = dragging.drag<Hold>(
  on.lift: start(value),
  on.follow: follow(),
  on.drop: document.keep(),
  on.cancel: document.discard(),
)

pub fn press_keyframe(index: Size, event: PointerEvent) {
  pointer = screen.in_ring(event.client_x, event.client_y).point()
  pin = screen.layout.taken_by_press(index, pointer, keyframes.selected)
  keyframes.select(pin.index)
  press(:keyframe(pin.keyframe.point), event)
}

// A press may take another keyframe at the spot, but a click selects this one. The browser sends a
// click after a drag too, if that ends on the piece where it began.
pub fn click_keyframe(index: Size) {
  if @dragged is none { keyframes.select(index) }
}

pub fn press_timing(index: Size, event: PointerEvent) {
  keyframes.select(index)
  press(:timing, event)
}

pub fn press_handler(at: Point, event: PointerEvent) { press(:handler(at), event) }

pub fn press_obstacle(obstacle: Obstacle, event: PointerEvent) {
  obstacles.select(obstacle.id)
  press(:obstacle(obstacle.center), event)
}

pub fn press_dial(at: Point, obstacle: Obstacle, event: PointerEvent) {
  press(:dial(at, obstacle), event)
}

fn press(piece: Piece, event: PointerEvent) {
  // Nothing could be moved, so the press is left to the ring, as part of a pinch.
  if document.is_locked { return }

  // The same press would otherwise pan the ring.
  event.stop_propagation()
  pressed_at = screen.in_ring(event.client_x, event.client_y)
  hold = Hold { piece, pressed_at, selection: @selection }
  if @drag.begin(hold, event.handle, on_handle: true) { @dragged = none }
}

fn start(take hold: Hold) {
  // To drag the handler is to drag the keyframe at the playhead, which may be a new one.
  if hold.piece is :handler(_) {
    keyframes.open_at_playhead()
    hold.selection = @selection
  }

  @dragged = hold
  follow()
}

fn follow() {
  hold = @dragged else panic("a drag starts before it's followed")

  // A key or another pointer has selected something else, which mustn't jump to this pointer.
  if @selection != hold.selection { return cancel() }
  match hold.piece {
    :keyframe(from) | :handler(from) =>
      keyframes.preview(keyframe => keyframe.point = carried(from, hold))
    :timing => retime(@drag.pointer.x)
    :obstacle(from) =>
      obstacles.preview(obstacle => obstacle.center = site_near(carried(from, hold)))
    :dial(from, before) => {
      turn = bearing(before.center, carried(from, hold)) - bearing(before.center, from)
      obstacles.preview(obstacle => obstacle.heading = heading_near(F64(before.heading) + turn))
    }
  }
}

// Where a point gets to if it moves as the pointer has.
fn carried(from: Point, hold: Hold) -> Point {
  (Vector.at(from) + screen.in_ring(@drag.pointer.x, @drag.pointer.y) - hold.pressed_at).point()
}

fn retime(x: F64) {
  (some(run), some(box)) = (document.run, page.rect(".lanes")) else return
  duration = run.dog.duration()
  progress =
    run.dog.progress_at(((x - box.x) / box.width * F64(duration)).to_int_clamped(0, duration))
  keyframes.preview(keyframe => keyframe.progress = progress)
}

// This sends back a slider that's being moved, too.
pub fn cancel() {
  @drag.stop()
  document.discard()
}

// Two fingers never edit the plan, so it's locked from when a second one lands until they have all
// lifted. These listen ahead of the handlers, some of which keep a press to themselves.
pub fn watch_fingers() {
  window.on_pointerdown(event => land_finger(event), capture: true)
  window.on_pointerup(event => lift_finger(event), capture: true)
  window.on_pointercancel(event => lift_finger(event), capture: true)
}

fn land_finger(event: browser.PointerEvent) {
  if event.pointer_type != "touch" { return }

  // Only the first finger is primary, so a lift that was never reported can't lock the plan.
  if event.is_primary { @fingers_down = Set() }
  @fingers_down.add(event.pointer_id)
  document.set_locked(@fingers_down.size > 1)
  if document.is_locked { cancel() }
}

fn lift_finger(event: browser.PointerEvent) {
  _ = @fingers_down.swap_remove(event.pointer_id)
  if document.is_locked and @fingers_down.size == 0 { unlock() }
}

// This waits for the handlers of the last lift, which may drop whatever that finger was dragging.
action unlock() {
  restart if running

  await sleep(0ms)
  document.set_locked(@fingers_down.size > 1)
}
