import ./fixtures { straight_plan }
import ./geometry { Offset }
import ./vector { Vector, bearing, turn_between }

fn verdict(x: Int, y: Int, due: Int, late_by: Int = 0) -> Verdict {
  judge(
    Stop { point: Point { x, y }, due, arrives: due + late_by },
    Dog(straight_plan([]).obstacles, 500),
  )
}

// After 800 ms the dog is over the jump at x = 500, and after 2000 it's in the tunnel.
expect verdict(700, 1200, 800) == :counts
expect verdict(700, 1200, 800, late_by: 1) == :late(1)
expect verdict(1600, 1200, 2000) == :in_tunnel

// Two meters to the side, the dog's view ends 115.5 cm behind it.
expect verdict(385, 1200, 800) == :counts
expect verdict(384, 1200, 800) == :out_of_view
expect verdict(384, 800, 800) == :out_of_view

test "the view that's judged is the one that's drawn" (
  point: Point,
  heading: Offset,
  handler: Point,
) {
  if point == handler or heading.dot(heading) == 0 { return }
  angle = turn_between(Vector.along(heading).degrees(), bearing(point, handler))
  expect has_in_view(Pose { point, heading, is_in_tunnel: false }, handler)
    == (angle.abs() <= half_view)
}
