// A hand signal counts only if she's there in time to give it, and the dog is outside a tunnel and
// has her in view.
import ./dog { Dog, Pose }
import ./geometry { Point }
import ./pace { Stop }

// A dog sees this many degrees to either side of its nose. `has_in_view` has the same angle.
pub const half_view = 120.0

pub type Verdict = counts | late(milliseconds: Int) | in_tunnel | out_of_view

pub fn has_in_view(dog: Pose, handler: Point) -> Bool {
  // The edge of its view is at exactly 120°.
  claim result == is_within_120_degrees(dog, handler)

  offset = dog.point.toward(handler)
  is_within_view(dog.heading.dot(offset), dog.heading.cross(offset))
}

// The cosine of the angle between two directions is their dot product over their lengths, and at
// 120° it's -1/2. This is written out from the coordinates, so it shares nothing with the code.
pub spec fn is_within_120_degrees(dog: Pose, handler: Point) -> Bool {
  (nose_x, nose_y) = (dog.heading.x, dog.heading.y)
  (x, y) = (handler.x - dog.point.x, handler.y - dog.point.y)
  product = nose_x * x + nose_y * y
  product >= 0 or 4 * product * product <= (nose_x * nose_x + nose_y * nose_y) * (x * x + y * y)
}

// Behind the dog, the edge of its view is √3 times as far aside as back. Squared, that is exact.
fn is_within_view(ahead: Int, aside: Int) -> Bool {
  ahead >= 0 or 3 * (ahead * ahead) <= aside * aside
}

// She's there on time, the dog isn't on the track's way through a tunnel, and it has her in view.
pub spec fn reaches_dog(stop: Stop, dog: Dog) -> Bool {
  opaque

  stop.arrives <= stop.due
    and not dog.is_underground(stop.due)
    and is_within_120_degrees(dog.pose_at(stop.due), stop.point)
}

pub fn judge(stop: Stop, dog: Dog) -> Verdict {
  spec then = dog.pose_at(stop.due)
  claim (result == :counts) == reaches_dog(stop, dog)

  // The reason that she's given is true.
  claim (result == :in_tunnel) == (stop.arrives <= stop.due and then.is_in_tunnel)
  claim if result is :late(_) { stop.arrives > stop.due }
  claim if stop.arrives > stop.due { result == :late(stop.arrives - stop.due) }

  // She's never left to rely on a signal while the dog is between the two mouths of a tunnel.
  claim every section in dog.sections {
    if section.kind == :tunnel and section.from <= dog.distance_at_time(stop.due) <= section.to {
      result != :counts
    }
  }

  if stop.late_by() > 0 { return :late(stop.late_by()) }
  pose = dog.pose_at(stop.due)
  if pose.is_in_tunnel { return :in_tunnel }
  if has_in_view(pose, stop.point) { :counts } else { :out_of_view }
}
