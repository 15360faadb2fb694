import ./fixtures { jump_at, straight_plan, tunnel_at }
import ./geometry { joined }
import ./obstacle { Bend, Heading }
import ./track { Passage }

fn straight_dog(speed: Speed = 500) -> Dog { Dog(straight_plan([]).obstacles, speed) }

test "progress turns into time" {
  dog = straight_dog()
  expect [0, 50, 100, 200, 250, 300, 400].map(progress => dog.time_of(progress))
    == [0, 400, 800, 1800, 2800, 3800, 4600]
  expect dog.length() == 2300 and dog.duration() == 4600
}

test "time turns back into the same progress, at any speed" (speed: Speed, pick: u16) {
  (dog, progress) = (straight_dog(speed), Int(pick) % 401)
  expect dog.progress_at(dog.time_of(progress)) == progress
}

test "the dog is in the tunnel from one mouth to the other" {
  dog = straight_dog()
  expect [800, 1798, 1800, 2800, 2802].map(time => dog.pose_at(time).is_in_tunnel)
    == [false, false, true, true, false]
  expect dog.pose_at(1800).point == Point { x: 1000, y: 1000 }
  expect dog.pose_at(2800).point == Point { x: 1500, y: 1000 }
}

test "the dog faces down the course at the start, and stays at the finish" {
  dog = straight_dog()
  expect dog.pose_at(0).heading.x > 0 and dog.pose_at(9000).heading.x > 0
  expect dog.pose_at(9000).point == Point { x: 2400, y: 1000 }
}

test "however a tunnel lies, the dog is hidden just while it's between the mouths" (
  heading: Heading,
  bend: Bend,
) {
  tunnel = tunnel_at(1500, 1100, heading, bend)
  dog = Dog([tunnel], 500)
  poses = List.filled_by(dog.duration() / 10, i => dog.pose_at(i * 10))
  hidden = poses.filter(pose => pose.is_in_tunnel)

  // The dog covers 5 cm between one look and the next.
  expect 99 <= hidden.size <= 102
  expect hidden[0].point.distance(tunnel.point_at(-250.0)) <= 5
  expect hidden[hidden.size - 1].point.distance(tunnel.point_at(250.0)) <= 6
}

test "the dog faces one way or the other, even at the instant that it doubles back" {
  // It runs six meters, over a jump, and then turns on the spot.
  jump = jump_at(600, 1000, 0)
  steps = joined([200, 800, 700].map(x => Point { x, y: 1000 }))
  dog = Dog {
    track: Track([jump.shape()], steps, [Passage { enter: 0, leave: 0 }]),
    speed: 500,
    sections: [Section { kind: :jump, from: 0, to: 600 }],
    roundings: [],
    distances: [0, 600, 700],
  }

  headings = [1198, 1200, 1202].map(time => dog.pose_at(time).heading)
  expect headings.map(heading => (heading.x.sign(), heading.y)) == [(1, 0), (-1, 0), (-1, 0)]
}
