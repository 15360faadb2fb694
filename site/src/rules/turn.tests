import ./fixtures { jump_at, jumps_plan, tunnel_at }
import ./geometry { Point }
import ./obstacle { Bend, Heading, Kind }
import ./survey { station }

fn named(obstacles: [Obstacle]) -> List<Text> {
  turns_of(obstacles).map(turn => "{turn.kind.name} {turn.jump + 1}")
}

fn turns_among(jumps: [(Int, Int, Heading)]) -> List<Text> {
  named(jumps_plan(jumps, []).obstacles)
}

test "a jump can be a wrap, a backside, both or neither" {
  expect turns_among([(1800, 1000, 0)]).is_empty()
  expect turns_among([(1800, 1000, 0), (2600, 1000, 0)]).is_empty()
  expect turns_among([(1800, 1000, 0), (1200, 600, 180)]) == ["wrap 1"]
  expect turns_among([(1800, 1000, 0), (1200, 600, 0)]) == ["wrap 1", "backside 2"]
  expect turns_among([(1800, 450, 0), (2400, 500, 180), (2490, 1100, 90)]) == ["backside 2"]
  expect turns_among([(1800, 450, 0), (2400, 500, 180), (2500, 1100, 90)])
    == ["backside 2", "wrap 2"]
}

test "a meter over the line makes a wrap and 2.5 m a backside, and a centimeter less doesn't" {
  expect turns_among([(1800, 1000, 0), (1700, 400, 270)]) == ["wrap 1"]
  expect turns_among([(1800, 1000, 0), (1701, 400, 270)]).is_empty()
  expect turns_among([(2050, 400, 90), (1800, 1000, 0)]) == ["backside 2"]
  expect turns_among([(2049, 400, 90), (1800, 1000, 0)]).is_empty()
}

test "99.5 cm is a meter to the nearest centimeter, whichever way the jump faces" {
  for (heading, back) in [(60, -1), (120, 1), (240, 1), (300, -1)] {
    expect turns_among([(1800, 1000, heading), (1800 + 199 * back, 1000, 90)]) == ["wrap 1"]
    expect turns_among([(1800, 1000, heading), (1800 + 198 * back, 1000, 90)]).is_empty()
  }
}

test "a tunnel is measured at the mouth that the dog uses, and is never a turn itself" {
  jump = jump_at(1800, 1000, 0)
  tunnel = tunnel_at(1800, 400, 0)
  expect named([jump, tunnel]) == ["wrap 1"] and named([tunnel, jump]) == ["backside 2"]

  turned = Obstacle { ..tunnel, heading: 180 }
  expect named([jump, turned]).is_empty() and named([turned, jump]).is_empty()
}

type Nearby = Int where -400 <= it <= 400

test "at any heading, the turns are those that a surveyor would find" (
  headings: (Heading, Heading),
  kind: Kind,
  bend: Bend,
  offset: (Nearby, Nearby),
) {
  jump = jump_at(1800, 1100, headings.0)
  center = Point { x: 1800 + offset.0, y: 1100 + offset.1 }
  other = Obstacle(kind, center, headings.1, bend)
  [entry, exit] = [-250.0, 250.0].map(along => {
    (end, bar) = (station(other, if kind == :tunnel { along } else { 0.0 }), station(jump, 0.0))
    (end.x - bar.x) * bar.angle.cos() + (end.y - bar.y) * bar.angle.sin()
  }) else panic("it has two ends")

  expect named([jump, other]).has("wrap 1") == (entry < -99.4999999)
  expect named([other, jump]).has("backside 2") == (exit > 249.4999999)
}
