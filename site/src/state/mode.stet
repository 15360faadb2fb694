// Which part of the job she's doing.
import ./grip
import ./keyframes
import ./obstacles
import ./playback

pub table Mode | label: Str {
  course       | "Course"
  handling     | "Handling"
}

pub var current = Mode.handling

// Nothing stays held or selected where she can't see it.
pub fn switch_to(next: Mode) {
  grip.cancel()
  keyframes.deselect()
  obstacles.deselect()
  playback.pause()
  @current = next
}
