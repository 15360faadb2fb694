// Whether the handler can keep to her keyframes. She runs straight from each to the next, and never
// above her top speed, so a leg that asks too much leaves her late until she can catch up.
import ./geometry { Point, Segment, is_part_way }
import ./plan { Speed }

// A place, and the time in milliseconds at which she's due there.
pub data Target { point: Point, due: Int }

// `is_too_fast` is about the leg that ends here.
pub data Stop { point: Point, due: Int, arrives: Int, is_too_fast: Bool = false }

pub fn Stop.is_late(self) -> Bool { @arrives > @due }
pub fn Stop.late_by(self) -> Int { @arrives - @due }

// Distance is at most speed times time. Both sides are squared, so that nothing is rounded.
pub spec fn can_run(from: Point, to: Point, time: Int, speed: Speed) -> Bool {
  (x, y) = (to.x - from.x, to.y - from.y)
  time >= 0 and (x * x + y * y) * 1_000_000 <= (speed * time) * (speed * time)
}

// The fewest milliseconds in which she can run from one point to another.
pub fn least_time(from: Point, to: Point, speed: Speed) -> Int {
  claim every time: Int { can_run(from, to, time, speed) == (time >= result) }

  distance = fine_distance(from, to)
  prove every time: Int {
    can_run(from, to, time, speed) == (time >= 0 and distance <= speed * time)
  }

  distance.ceil_div(speed)
}

// The lowest speed that covers a leg in time, or none if it has a way to go and no time at all.
pub fn speed_needed(from: Stop, to: Stop) -> Int? {
  if from.point == to.point { return 0 }
  if to.due <= from.due { return none }
  fine_distance(from.point, to.point).ceil_div(to.due - from.due)
}

// The distance in thousandths of a centimeter, rounded up.
fn fine_distance(from: Point, to: Point) -> Int {
  square = from.squared_distance(to) * 1_000_000
  root = square.isqrt()
  if root * root == square { root } else { root + 1 }
}

pub fn schedule(targets: [Target], top_speed: Speed) -> List<Stop> {
  claim result.size == targets.size
  claim every i, stop in result {
    stop.point == targets[i].point and stop.due == targets[i].due
  }

  claim if result.size > 0 {
    result[0].arrives == result[0].due and not result[0].is_too_fast
  }

  claim every i in 1..result.size { is_paced(result[i - 1], result[i], top_speed) }

  var stops = List<Stop>()
  for target in targets {
    stops.push(
      if stops.last() is some(last) {
        run_to(target, last, top_speed)
      } else {
        Stop { point: target.point, due: target.due, arrives: target.due }
      }
    )
  }

  stops
}

pub spec fn is_paced(from: Stop, to: Stop, top_speed: Speed) -> Bool {
  // A leg is flagged if it's beyond her top speed, and only then.
  is_flagged_fairly =
    to.is_too_fast == not can_run(from.point, to.point, to.due - from.due, top_speed)

  // She's never told that she'll be somewhere sooner than she could get there.
  is_possible = can_run(from.point, to.point, to.arrives - from.arrives, top_speed)

  // If she's late, she couldn't have come a millisecond sooner.
  is_her_best = to.arrives == to.due
    or (to.arrives > to.due
      and not can_run(from.point, to.point, to.arrives - from.arrives - 1, top_speed))
  is_flagged_fairly and is_possible and is_her_best
}

// Only a leg that's flagged can make her late.
pub proof fn easy_legs_keep_her_on_time(stops: [Stop], top_speed: Speed) {
  require stops.size > 0 and stops[0].arrives == stops[0].due
  require every i in 1..stops.size {
    is_paced(stops[i - 1], stops[i], top_speed) and not stops[i].is_too_fast
  }

  claim every i in 0..stops.size { stops[i].arrives == stops[i].due }

  if stops.size > 1 {
    (from, to) = (stops[stops.size - 2], stops[stops.size - 1])
    easy_legs_keep_her_on_time(stops[..stops.size - 1], top_speed)
    more_time_is_no_harder(
      from.point,
      to.point,
      to.due - from.due,
      to.arrives - from.arrives - 1,
      top_speed,
    )
  }
}

// If she begins a leg on time and ends it late, it's too fast.
pub proof fn falls_behind_on_a_fast_leg(from: Stop, to: Stop, top_speed: Speed) {
  require is_paced(from, to, top_speed)
  claim if from.arrives == from.due and to.arrives > to.due { to.is_too_fast }

  more_time_is_no_harder(
    from.point,
    to.point,
    to.due - from.due,
    to.arrives - from.arrives - 1,
    top_speed,
  )
}

proof fn more_time_is_no_harder(from: Point, to: Point, time: Int, more: Int, speed: Speed) {
  claim if can_run(from, to, time, speed) and time <= more { can_run(from, to, more, speed) }
}

fn run_to(target: Target, from: Stop, top_speed: Speed) -> Stop {
  claim is_paced(from, result, top_speed)

  time = least_time(from.point, target.point, top_speed)
  Stop {
    point: target.point,
    due: target.due,
    arrives: max(target.due, from.arrives + time),
    is_too_fast: from.due + time > target.due,
  }
}

// The line that she runs to a stop. She begins at the first one, so that line has no length.
pub fn leg_line(stops: [Stop], leg: Size) -> Segment {
  Segment { from: stops[max(leg - 1, 0)].point, to: stops[leg].point }
}

// She runs each leg straight and evenly, and stays where the last one ends.
pub spec fn is_her_place(stops: [Stop], time: Int, point: Point) -> Bool {
  any i, from in stops {
    from.arrives <= time
      and if stops.get(i + 1) is some(to) {
        time < to.arrives
          and is_part_way(
            Segment { from: from.point, to: to.point },
            time - from.arrives,
            to.arrives - from.arrives,
            point,
          )
      } else {
        point == from.point
      }
  }
}

// Where she really is.
pub fn place_at(stops: [Stop], time: Int) -> Point {
  claim if stops.size > 0 and stops[0].arrives <= time { is_her_place(stops, time, result) }

  follow(stops, time, stop => stop.arrives)
}

// The index of the last stop that she has reached.
pub fn last_reached(stops: [Stop], time: Int) -> Size {
  stops.find_last_where(stop => stop.arrives <= time) else 0
}

// She waits from her arrival at a stop until she reaches a next one at the same place, both moments
// included, and from her arrival at the last.
pub fn is_waiting(stops: [Stop], time: Int) -> Bool {
  for i, stop in stops {
    if time < stop.arrives { return false }
    next = stops.get(i + 1) else break
    if next.point == stop.point and time <= next.arrives { return true }
  }

  true
}

// Where her keyframes say that she should be.
pub fn planned_place_at(stops: [Stop], time: Int) -> Point { follow(stops, time, stop => stop.due) }

fn follow(stops: [Stop], time: Int, time_of: fn(Stop) -> Int) -> Point {
  last = stops.find_last_where(stop => time_of(stop) <= time) else 0
  from = stops[last]
  to = stops.get(last + 1) else return from.point
  Segment { from: from.point, to: to.point }.part_way(
    time - time_of(from),
    time_of(to) - time_of(from),
  )
}
