fn target(x: Int, due: Int) -> Target { Target { point: Point { x, y: 0 }, due } }

test "a leg at exactly her top speed is fine, and one centimeter more is flagged" {
  expect not schedule([target(0, 0), target(400, 1000)], 400)[1].is_too_fast
  expect schedule([target(0, 0), target(401, 1000)], 400)[1].is_too_fast
}

test "lateness carries over until an easy leg lets her catch up" {
  stops = schedule([target(0, 0), target(800, 1000), target(1100, 2000), target(1200, 4000)], 400)
  expect stops.map(stop => stop.is_too_fast) == [false, true, false, false]
  expect stops.map(stop => stop.late_by()) == [0, 1000, 750, 0]
  expect speed_needed(stops[0], stops[1]) == 800
  expect place_at(stops, 1000).x == 400 and planned_place_at(stops, 1000).x == 800
  expect place_at(stops, 9000).x == 1200
}

test "two places at the same moment are too fast, but one place isn't" {
  stops = schedule([target(0, 0), target(0, 0), target(1, 0)], 400)
  expect stops.map(stop => stop.is_too_fast) == [false, false, true]
  expect speed_needed(stops[0], stops[1]) == 0 and speed_needed(stops[1], stops[2]) is none
}

test "a leg is flagged just when the speed that it needs is above hers" (
  from: Point,
  to: Point,
  time: u16,
  speed: Speed,
) {
  stops = schedule([Target { point: from, due: 0 }, Target { point: to, due: time }], speed)
  expect stops[1].is_too_fast == ((speed_needed(stops[0], stops[1]) else Int.max_value()) > speed)
}
