import ./fixtures { tunnel_at }
import ./geometry { Offset, Point }
import ./obstacle { Bend, Heading, Obstacle }
import ./survey { distance_from_tunnel }

fn is_flagged_at(point: Point, obstacle: Obstacle) -> Bool {
  not blocked_legs([Stop { point, due: 0, arrives: 0 }], [obstacle.shape()]).is_empty()
}

test "she's flagged anywhere in a tunnel or within 25 cm of it, and nowhere else" (
  heading: Heading,
  bend: Bend,
) {
  tunnel = tunnel_at(1000, 1000, heading, bend)

  // A bent tunnel is ten straight pieces with rounded corners, which is up to 3.2 cm off its arc.
  for along in [-276, -271, -250, -200, -25, 0, 130, 250, 271, 276] {
    for aside in -66..=66 by 11 {
      point = tunnel.point_at(F64(along), F64(aside))
      distance = distance_from_tunnel(tunnel, point)
      if (distance - 25.0).abs() > 3.2 { expect is_flagged_at(point, tunnel) == (distance < 25.0) }
    }
  }
}

test "the gap is exactly 25 cm, all across a straight tunnel's mouths and sides" {
  middle = Point { x: 1000, y: 1000 }
  tunnel = Obstacle(:tunnel, middle, 0)
  for x in [-275, -274, -260, 0, 260, 274, 275] {
    for y in -61..=61 {
      (past, beside) = (max(x.abs() - 250, 0), max(y.abs() - 35, 0))
      expect is_flagged_at(middle.moved(Offset { x, y }), tunnel)
        == (past * past + beside * beside < 25 * 25)
    }
  }
}
