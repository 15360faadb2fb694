// When the handler gets in the dog's way. This looks at every millisecond, since the two can meet
// and part between one frame and the next.
import ./dog { Dog }
import ./geometry { square }
import ./pace { Stop, place_at }

// The two collide if their middles are closer than this many centimeters.
pub const safe_gap = 70

// Touches that are no more than this many milliseconds apart are one collision. Places are rounded
// to the centimeter, so a slow graze would otherwise be flagged over and over.
const same_collision = 250

// In a tunnel the dog is out of her reach, and it's the tunnel that she'd run into.
pub spec fn collide_at(dog: Dog, stops: [Stop], time: Int) -> Bool {
  opaque

  (point, handler) = (dog.pose_at(time).point, place_at(stops, time))
  not dog.is_underground(time) and square(point.x - handler.x, point.y - handler.y) < 70 * 70
}

fn is_touching(dog: Dog, stops: [Stop], time: Int) -> Bool {
  claim result == collide_at(dog, stops, time)

  pose = dog.pose_at(time)
  not pose.is_in_tunnel and pose.point.squared_distance(place_at(stops, time)) < safe_gap * safe_gap
}

// The time at which each collision begins.
pub fn collisions_of(dog: Dog, stops: [Stop]) -> List<Int> {
  claim every time in result { 0 <= time <= dog.duration() and begins_at(dog, stops, time) }
  claim every time in 0..=dog.duration() {
    if begins_at(dog, stops, time) { result.has(time) }
  }

  // A run in which they ever touch is never passed as safe.
  claim if result.is_empty() { never_collide(dog, stops) }

  var starts = List<Int>(), last_touch = -same_collision - 1
  for time in 0..=dog.duration() {
    invariant last_touch < time
    invariant if starts.is_empty() {
      last_touch == -same_collision - 1
    } else {
      last_touch >= 0 and collide_at(dog, stops, last_touch)
    }

    invariant every since in max(last_touch + 1, 0)..time { not collide_at(dog, stops, since) }

    if is_touching(dog, stops, time) {
      if time - last_touch > same_collision { starts.push(time) }
      last_touch = time
    }
  }

  starts
}

pub spec fn begins_at(dog: Dog, stops: [Stop], time: Int) -> Bool {
  collide_at(dog, stops, time)
    and every earlier in max(time - 250, 0)..time { not collide_at(dog, stops, earlier) }
}

pub spec fn never_collide(dog: Dog, stops: [Stop]) -> Bool {
  every time in 0..=dog.duration() { not collide_at(dog, stops, time) }
}
