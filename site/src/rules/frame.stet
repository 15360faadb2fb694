// Sides are found by looking at the pair fifty times a second, and at the finish.
import ./dog { Dog, Pose }
import ./geometry { Point }
import ./signals { has_in_view, is_within_120_degrees }

const frame_time = 20

pub fn frame_count(dog: Dog) -> Int {
  claim 20 * (result - 2) < dog.duration() <= 20 * (result - 1)

  dog.duration().ceil_div(frame_time) + 1
}

// The last frame is at the finish, however soon that comes after the one before.
pub fn moment_of(frame: Int, dog: Dog) -> Int { min(frame * frame_time, dog.duration()) }

// The latest frame that has come by this time.
pub fn latest_frame(time: Int, dog: Dog) -> Int {
  if time >= dog.duration() { frame_count(dog) - 1 } else { time / frame_time }
}

pub data Frame { time: Int, dog: Pose, handler: Point }

pub fn Frame.dog_sees_her(self) -> Bool {
  claim result == (not @dog.is_in_tunnel and is_within_120_degrees(@dog, @handler))

  not @dog.is_in_tunnel and has_in_view(@dog, @handler)
}

// These are positive when she's ahead of the dog, and to its right. They have the same scale.
pub fn Frame.ahead(self) -> Int {
  claim result
    == @dog.heading.x * (@handler.x - @dog.point.x) + @dog.heading.y * (@handler.y - @dog.point.y)

  @dog.heading.dot(@dog.point.toward(@handler))
}

pub fn Frame.aside(self) -> Int {
  // Down the page is to the right of a dog that runs across it.
  claim result
    == @dog.heading.x * (@handler.y - @dog.point.y) - @dog.heading.y * (@handler.x - @dog.point.x)

  @dog.heading.cross(@dog.point.toward(@handler))
}
