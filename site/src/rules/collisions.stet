// When the handler gets in the dog's way.
import ./frame { Frame }
import ./geometry { square }

// The two collide if their middles are closer than this many centimeters.
pub const safe_gap = 70

pub spec fn collides(frame: Frame) -> Bool {
  (dog, handler) = (frame.dog.point, frame.handler)
  not frame.dog.is_in_tunnel and square(dog.x - handler.x, dog.y - handler.y) < 70 * 70
}

// In a tunnel the dog is out of her reach, and it's the tunnel that she'd run into.
pub fn is_touching(frame: Frame) -> Bool {
  claim result == collides(frame)

  not frame.dog.is_in_tunnel
    and frame.dog.point.squared_distance(frame.handler) < safe_gap * safe_gap
}

// The frame in which each collision begins.
pub fn collisions_of(frames: [Frame]) -> List<Size> {
  claim every i in result { i < frames.size and begins_at(frames, i) }
  claim every i in 0..frames.size {
    if begins_at(frames, i) { result.has(i) }
  }

  // A run in which they ever touch is never passed as safe.
  claim if result.is_empty() {
    every frame in frames { not collides(frame) }
  }

  var starts = List<Size>(), was_touching = false
  for i, frame in frames {
    invariant was_touching == (i > 0 and collides(frames[i - 1]))

    touches = is_touching(frame)
    if touches and not was_touching { starts.push(i) }
    was_touching = touches
  }

  starts
}

pub spec fn begins_at(frames: [Frame], i: Int) -> Bool {
  collides(frames[i]) and (i == 0 or not collides(frames[i - 1]))
}
