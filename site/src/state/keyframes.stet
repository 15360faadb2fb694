// The keyframe that's selected, and what can be done to the route.
import ../rules/geometry { Point }
import ../rules/pace
import ../rules/route { Cue, Keyframe, Side, Signal }
import ./document
import ./playback

// A keyframe counts as under the playhead if it's within this many milliseconds.
const near_enough = 100

// This is the keyframe's progress, since an undo can change its index.
var chosen: Int? = none

pub live selected: Size? = if @chosen is some(progress) {
  document.plan.route.find(progress)
} else {
  none
}

pub live at_playhead: Size? = find_at(playback.time)

fn find_at(time: Int) -> Size? {
  run = try document.run
  nearest = try run.stops.min_by(stop => (stop.due - time).abs())
  if (nearest.due - time).abs() <= near_enough { return run.stops.find(nearest) }
  document.plan.route.find(run.dog.progress_at(time))
}

pub fn select(index: Size) {
  @chosen = document.plan.route.keyframes[index].progress
  if document.run is some(run) { playback.seek(run.stops[index].due) }
}

pub fn deselect() { @chosen = none }

// Selects the keyframe under the playhead. If there's none, it previews one that's on her route.
pub fn open_at_playhead() {
  if @at_playhead is some(index) { return select(index) }
  run = document.run else return deselect()
  progress = run.dog.progress_at(playback.time)
  point = pace.planned_place_at(run.stops, run.dog.time_of(progress))
  document.preview(plan => plan.put_keyframe(Keyframe { progress, point }))
  if document.plan.route.find(progress) is some(index) { select(index) }
}

pub fn add_at_playhead() {
  open_at_playhead()
  document.keep()
}

pub fn stand_at(point: Point) {
  open_at_playhead()
  change(keyframe => keyframe.point = point)
}

pub fn preview(make_change: fn(edit Keyframe)) {
  index = @selected else return
  document.preview(plan => plan.change_keyframe(index, make_change))
  select(index)
}

pub fn change(make_change: fn(edit Keyframe)) {
  preview(make_change)
  document.keep()
}

// A new signal is given with the hand that's nearer the dog.
pub fn set_cue(cue: Cue?) {
  (some(run), some(index)) = (document.run, @selected) else return
  nearer_hand = run.side_at(run.stops[index].due) else Side.left
  hand = document.plan.route.keyframes[index].signal?.hand else nearer_hand
  change(keyframe => keyframe.signal = cue.map(given => Signal { cue: given, hand }))
}

pub fn set_hand(hand: Side) {
  change(keyframe => keyframe.signal = keyframe.signal.map(signal => Signal { ..signal, hand }))
}

pub fn remove() {
  index = @selected else return
  document.change(plan => plan.remove_keyframe(index))
}
