// Which part of the job she's doing.
import ./grip
import ./keyframes
import ./obstacles
import ./playback

pub table Mode | label: Str {
  course       | "Course"
  handling     | "Handling"
  walk         | "Walk"
}

pub var current = Mode.handling

// Nothing stays held or selected where she can't see it.
pub fn switch_to(next: Mode) {
  grip.cancel()
  keyframes.deselect()
  obstacles.deselect()
  playback.pause()
  @current = next
}

// The browser's own Print command should give the sheet too.
task show_sheet_to_print {
  loop {
    await Window.wait_for(["beforeprint"])
    switch_to(:walk)
  }
}
