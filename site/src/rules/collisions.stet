// When the handler gets in the dog's way.
import ./dog { Dog }
import ./frame { Frame }
import ./geometry { square }
import ./pace { Stop, place_at }

// The two collide if their middles are closer than this many centimeters.
pub const safe_gap = 70

// In a tunnel the dog is out of her reach, and it's the tunnel that she'd run into.
pub spec fn collide_at(dog: Dog, stops: [Stop], time: Int) -> Bool {
  opaque

  (point, handler) = (dog.pose_at(time).point, place_at(stops, time))
  not dog.is_underground(time) and square(point.x - handler.x, point.y - handler.y) < 70 * 70
}

pub spec fn collides(frames: [Frame], i: Int) -> Bool {
  (dog, handler) = (frames[i].dog.point, frames[i].handler)
  is_in_reach = not frames[i].dog.is_in_tunnel
    or (i > 0 and not frames[i - 1].dog.is_in_tunnel)
    or (i + 1 < frames.size and not frames[i + 1].dog.is_in_tunnel)
  is_in_reach and square(dog.x - handler.x, dog.y - handler.y) < 70 * 70
}

// In a tunnel the dog is out of her reach, and it's the tunnel that she'd run into. Its first and
// last frames there still count, or a collision at the very mouth would be missed.
fn is_touching(frames: [Frame], i: Size) -> Bool {
  require i < frames.size
  claim result == collides(frames, i)

  frames[i].dog.point.squared_distance(frames[i].handler) < safe_gap * safe_gap
    and frames[max(i - 1, 0)..min(i + 2, frames.size)].any(frame => not frame.dog.is_in_tunnel)
}

// The frame in which each collision begins.
pub fn collisions_of(frames: [Frame]) -> List<Size> {
  claim every i in result { i < frames.size and begins_at(frames, i) }
  claim every i in 0..frames.size {
    if begins_at(frames, i) { result.has(i) }
  }

  // A run in which they ever touch is never passed as safe.
  claim if result.is_empty() { never_collide(frames) }

  var starts = List<Size>(), was_touching = false
  for i in 0..frames.size {
    invariant was_touching == (i > 0 and collides(frames, i - 1))

    touches = is_touching(frames, i)
    if touches and not was_touching { starts.push(i) }
    was_touching = touches
  }

  starts
}

pub spec fn begins_at(frames: [Frame], i: Int) -> Bool {
  collides(frames, i) and (i == 0 or not collides(frames, i - 1))
}

pub spec fn never_collide(frames: [Frame]) -> Bool {
  every i in 0..frames.size { not collides(frames, i) }
}
