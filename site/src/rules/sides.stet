// Which side of the handler the dog is on, as they both face the way that it's running.
import ./frame { Frame }
import ./geometry { Point, square }
import ./route { Side }

// Nobody changes hands twice in fewer milliseconds than this.
const shortest_spell = 1000

pub table CrossingKind | label: Str {
  in_front             | "in front"
  behind               | "behind"
}

// From `frame` on, the dog is on `side`. She got over its line in the frame `made`, which is
// earlier if the side wasn't clear at once. `time` and `place` are when and where that was.
pub data Crossing {
  made: Size,
  frame: Size,
  kind: CrossingKind,
  side: Side,
  time: Int,
  place: Point,
}

// She's within about 11° of the dog's nose or tail, and within two meters of that line. This margin
// keeps a wobble in its line from counting as two crossings.
fn is_in_line(frame: Frame) -> Bool {
  aside = frame.aside().abs()
  5 * aside <= frame.ahead().abs()
    and aside * aside <= 200 * 200 * frame.dog.heading.dot(frame.dog.heading)
}

// The tangent of 11.3° is a fifth. `aside` is in centimeters, times the length of the heading.
spec fn is_too_close_to_call(frame: Frame) -> Bool {
  (ahead, aside, heading) = (frame.ahead(), frame.aside(), frame.dog.heading)
  -ahead.abs() <= 5 * aside <= ahead.abs()
    and aside * aside <= 40_000 * square(heading.x, heading.y)
}

// There's no telling while the dog is in a tunnel, or she's in line with it.
fn clear_side(frame: Frame) -> Side? {
  claim if result == :left { frame.aside() > 0 }
  claim if result == :right { frame.aside() < 0 }
  claim (result is none) == (frame.dog.is_in_tunnel or is_too_close_to_call(frame))

  if frame.dog.is_in_tunnel or is_in_line(frame) { return none }
  if frame.aside() > 0 { :left } else { :right }
}

// The side in each frame. It's the last one that was clear, leaving out any new side that doesn't
// last.
pub fn sides_of(frames: [Frame]) -> List<Side?> {
  proved require every later in 0..frames.size {
    every earlier in 0..later { frames[earlier].time <= frames[later].time }
  }

  claim are_sides_of(frames, result)
  claim are_steady(frames, result)

  var sides = List<Side?>()
  for i, frame in frames {
    var shown = if i > 0 { sides[i - 1] } else { none }
    if clear_side(frame) is some(side) and shown != side {
      if shown is none or lasts(side, frames, i) { shown = side }
    }

    sides.push(shown)
  }

  sides
}

fn lasts(side: Side, frames: [Frame], from: Size) -> Bool {
  end = frames[from..].first_where(frame => clear_side(frame) is some(other) and other != side)
    else return true
  end.time - frames[from].time >= shortest_spell
}

pub spec fn are_sides_of(frames: [Frame], sides: [Side?]) -> Bool {
  sides.size == frames.size and every i in 0..frames.size { is_held(frames, sides, i) }
}

spec fn is_held(frames: [Frame], sides: [Side?], i: Int) -> Bool {
  is_first = i == 0 or sides[i - 1] is none
  sides[i]
    == (if is_first or holds_for_a_second(frames, i) {
      clear_side(frames[i])
    } else {
      sides[i - 1]
    })
}

// The side is clear in this frame, and the other side isn't clear in any frame of the next second.
// The finish may cut that second short.
spec fn holds_for_a_second(frames: [Frame], i: Int) -> Bool {
  clear_side(frames[i]) is not none and every later in i..frames.size {
    if frames[later].time < frames[i].time + 1000 {
      clear_side(frames[later]) is none or clear_side(frames[later]) == clear_side(frames[i])
    }
  }
}

// After a change, the side stays the same for a second.
spec fn are_steady(frames: [Frame], sides: [Side?]) -> Bool {
  every later in 0..sides.size {
    every earlier in 0..later {
      if changes_at(sides, earlier) and frames[later].time < frames[earlier].time + 1000 {
        sides[later] == sides[earlier]
      }
    }
  }
}

pub spec fn changes_at(sides: [Side?], i: Int) -> Bool {
  0 < i < sides.size
    and sides[i - 1] is some(before)
    and sides[i] is some(after)
    and before != after
}

pub fn crossings_of(frames: [Frame], sides: [Side?]) -> List<Crossing> {
  require sides.size == frames.size
  claim are_crossings_of(frames, sides, result)

  var crossings = List<Crossing>()
  for i in 0..frames.size {
    if i > 0 and sides[i - 1] is some(before) and sides[i] is some(side) and side != before {
      made = first_frame_on(side, frames[..i])
      crossings.push(Crossing {
        made,
        frame: i,
        kind: if frames[made].ahead() > 0 { :in_front } else { :behind },
        side,
        time: frames[made].time,
        place: frames[made].handler,
      })
    }
  }

  crossings
}

// Looks back for the frame in which the dog came to be on this side.
fn first_frame_on(side: Side, frames: [Frame]) -> Size {
  claim gets_over_at(result, side, frames)

  sign = if side == :left { 1 } else { -1 }
  frames.find_last_where(frame => frame.aside().sign() != sign).map(last => last + 1) else 0
}

// Each change of side is listed, once, and nothing else is.
pub spec fn are_crossings_of(frames: [Frame], sides: [Side?], crossings: [Crossing]) -> Bool {
  sides.size == frames.size
    and (every i in 0..sides.size {
      if changes_at(sides, i) {
        any crossing in crossings { crossing.frame == i }
      }
    })
    and (every i in 1..crossings.size { crossings[i - 1].frame < crossings[i].frame })
    and (every crossing in crossings { is_named_rightly(crossing, frames, sides) })
}

spec fn is_named_rightly(crossing: Crossing, frames: [Frame], sides: [Side?]) -> Bool {
  changes_at(sides, crossing.frame)
    and sides[crossing.frame] == crossing.side
    and gets_over_at(crossing.made, crossing.side, frames[..crossing.frame])
    and (crossing.kind == :in_front) == (frames[crossing.made].ahead() > 0)
    and crossing.time == frames[crossing.made].time
    and crossing.place == frames[crossing.made].handler
}

// The dog is on this side from that frame on, however narrowly and even in a tunnel, and it wasn't
// in the frame before.
spec fn gets_over_at(made: Int, side: Side, frames: [Frame]) -> Bool {
  0 <= made <= frames.size
    and (made == 0 or not has_dog_on(side, frames[made - 1]))
    and every i in made..frames.size { has_dog_on(side, frames[i]) }
}

spec fn has_dog_on(side: Side, frame: Frame) -> Bool {
  match side {
    :left => frame.aside() > 0
    :right => frame.aside() < 0
  }
}
