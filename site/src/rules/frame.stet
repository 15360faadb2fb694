// Sides and collisions are found by looking at the pair fifty times a second.
import ./dog { Pose }
import ./geometry { Point }

pub const frame_time = 20

pub data Frame { dog: Pose, handler: Point }

// These are positive when she's ahead of the dog, and to its right. They have the same scale.
pub fn Frame.ahead(self) -> Int { @dog.heading.dot(@dog.point.toward(@handler)) }
pub fn Frame.aside(self) -> Int { @dog.heading.cross(@dog.point.toward(@handler)) }
