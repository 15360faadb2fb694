// The handler's keyframes. Each is tied to the dog's progress and not to the clock, so it keeps its
// meaning when an obstacle is moved or the dog gets faster.
import json { Json }
import ./geometry { Point }

// Progress is counted in hundredths of the way from one obstacle to the next. So 0 is the start,
// 100 is obstacle 1, and 250 is halfway from 2 to 3. The finish comes 100 after the last obstacle.
pub const per_obstacle = 100

pub type Side = left | right

pub table Cue | label: Str {
  go_on       | "Go on"
  turn_in     | "Turn to me"
  send_out    | "Send out"
  slow_down   | "Slow down"
}

pub data Signal { cue: Cue, hand: Side }

// When the dog has got as far as `progress`, the handler means to be at `point`.
pub data Keyframe { progress: Int, point: Point, signal: Signal? = none }

pub type Route { pub readonly keyframes: List<Keyframe> }
  // She always has somewhere to start, and is never asked to be in two places at one progress.
  claim @keyframes.size > 0 and @keyframes[0].progress == 0
  // allow(slow-guard): A route has a few dozen keyframes.
  claim every later in 0..@keyframes.size {
    every earlier in 0..later { @keyframes[earlier].progress < @keyframes[later].progress }
  }

pub Route is Json

pub fn Route.new(start: Point) -> Route {
  Route { keyframes: [Keyframe { progress: 0, point: start }] }
}

pub fn Route.find(self, progress: Int) -> Size? {
  @keyframes.find_where(keyframe => keyframe.progress == progress)
}

// Adds a keyframe, in place of any that has the same progress.
pub fn Route.put(edit self, keyframe: Keyframe) {
  require keyframe.progress >= 0
  claim @keyframes.has(keyframe)
  claim every other in old @keyframes {
    other.progress == keyframe.progress or @keyframes.has(other)
  }

  claim every other in @keyframes { other == keyframe or (old @keyframes).has(other) }

  at = @keyframes.find_where(other => other.progress >= keyframe.progress) else @keyframes.size
  if at < @keyframes.size and @keyframes[at].progress == keyframe.progress {
    @keyframes[at] = keyframe
  } else {
    @keyframes.insert(at, keyframe)
  }
}

// The first keyframe is where she starts, so it stays.
pub fn Route.remove(edit self, index: Size) {
  require index < @keyframes.size

  if index > 0 { _ = @keyframes.remove(index) }
}

// The earliest and latest progress that a keyframe can have without passing its neighbors.
pub fn Route.leeway(self, index: Size, finish: Int) -> (Int, Int) {
  require index < @keyframes.size

  if index == 0 { return (0, 0) }
  latest = if index + 1 < @keyframes.size { @keyframes[index + 1].progress - 1 } else { finish }
  (@keyframes[index - 1].progress + 1, latest)
}

// Keyframes are lettered, so that they can't be taken for obstacles. After Z comes AA.
pub fn letter(index: Int) -> Text {
  last = "{Char(u8(65 + index % 26))}"
  if index < 26 { last } else { letter(index / 26 - 1) + last }
}

expect [0, 25, 26, 53].map(letter) == ["A", "Z", "AA", "BB"]
