// The playhead.
import ../rules/route { per_obstacle }
import ./document

const slow_motion = 0.3

// This is a share of the whole run, so the dog stays where it is when its speed is changed.
var position = 0.0

pub var is_playing = false
pub var is_slow = false

pub live duration = document.run?.dog.duration() else 0
pub live time = (@position * F64(@duration)).round().to_int_clamped(0, @duration)

pub fn pause() { @is_playing = false }

pub fn seek(moment: Int) {
  pause()
  if @duration > 0 { @position = F64(moment.clamp(0, @duration)) / F64(@duration) }
}

pub fn rewind() {
  pause()
  @position = 0.0
}

pub fn toggle() {
  if @position == 1.0 { @position = 0.0 }
  @is_playing = not @is_playing
}

pub fn toggle_slow() { @is_slow = not @is_slow }

pub fn go_to_next_obstacle() {
  seek(milestones().first_where(moment => moment > @time) else @duration)
}

pub fn go_to_previous_obstacle() {
  seek(milestones().last_where(moment => moment < @time) else 0)
}

fn milestones() -> List<Int> {
  run = document.run else return []
  List.filled_by(run.dog.sections.size, i => run.dog.time_of((i + 1) * per_obstacle))
}

task play {
  run while @is_playing

  var last_frame = await Window.next_frame()
  while @position < 1.0 {
    now = await Window.next_frame()
    if @duration == 0 { break }

    // A hidden tab gets no frames, so a long gap counts as a short one.
    passed = min(now - last_frame, 100.0) * (if @is_slow { slow_motion } else { 1.0 })
    @position = min(@position + passed / F64(@duration), 1.0)
    last_frame = now
  }

  @is_playing = false
}
