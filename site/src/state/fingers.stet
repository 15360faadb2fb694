// The fingers that are on the screen. Two of them never edit the plan.
import browser
import ./grip

var down = Set<Int>()

// This is true from when a second finger lands until they have all lifted.
pub var are_several = false

// These listen ahead of the handlers, some of which keep a press to themselves.
pub fn watch() {
  window.on_pointerdown(event => land(event), capture: true)
  window.on_pointerup(event => lift(event), capture: true)
  window.on_pointercancel(event => lift(event), capture: true)
}

fn land(event: browser.PointerEvent) {
  if event.pointer_type != "touch" { return }

  // Only the first finger is primary, so a lift that was never reported can't lock the plan.
  if event.is_primary { @down = Set() }
  @down.add(event.pointer_id)
  @are_several = @down.size > 1
  if @are_several { grip.cancel() }
}

fn lift(event: browser.PointerEvent) {
  _ = @down.swap_remove(event.pointer_id)
  if @are_several and @down.size == 0 { unlock() }
}

// This waits for the handlers of the last lift, which may drop whatever that finger was dragging.
action unlock() {
  restart if running

  await sleep(0ms)
  @are_several = @down.size > 1
}
