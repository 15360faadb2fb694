// Why `Segment.passes_within` is right: two segments that don't touch are nearest at an end of one,
// and a segment is nearest to a point at an end, or at the foot of the perpendicular.
part of geometry

// The place that's `first` out of `whole` along the line is closer than `gap` to the point.
spec fn Places.is_near(self, gap: Gap, line: Segment, point: Point) -> Bool {
  0 <= @first <= @whole
    and @whole > 0
    and square(
      between(line.from.x, line.to.x, @first, @whole) - point.x * @whole,
      between(line.from.y, line.to.y, @first, @whole) - point.y * @whole,
    ) < (gap * @whole) * (gap * @whole)
}

spec fn is_near(gap: Gap, line: Segment, point: Point) -> Bool {
  opaque

  any places: Places { places.is_near(gap, line, point) }
}

// Here the line runs from the origin to (dx, dy), and the point is at (x, y).
spec fn foot_is_near(gap: Int, dx: Int, dy: Int, x: Int, y: Int) -> Bool {
  (along, aside) = (dx * x + dy * y, dx * y - dy * x)
  if along <= 0 { return square(x, y) < gap * gap }
  if along >= square(dx, dy) { return square(x - dx, y - dy) < gap * gap }
  aside * aside < gap * gap * square(dx, dy)
}

proof fn nearest_place_is_the_foot(gap: Gap, line: Segment, point: Point) {
  spec dx = line.to.x - line.from.x
  spec dy = line.to.y - line.from.y
  spec x = point.x - line.from.x
  spec y = point.y - line.from.y
  claim is_near(gap, line, point) == foot_is_near(gap, dx, dy, x, y)

  prove every places: Places {
    if places.is_near(gap, line, point) { foot_is_near(gap, dx, dy, x, y) }
  } by {
    no_place_is_nearer(gap, dx, dy, x, y, places.first, places.whole)
  }

  if foot_is_near(gap, dx, dy, x, y) {
    (along, whole) = (dx * x + dy * y, square(dx, dy))
    if along <= 0 {
      prove Places { first: 0, second: 0, whole: 1 }.is_near(gap, line, point)
    } else if along >= whole {
      prove Places { first: 1, second: 0, whole: 1 }.is_near(gap, line, point)
    } else {
      foot_is_within(gap, dx, dy, x, y, along, whole)
      prove Places { first: along, second: 0, whole }.is_near(gap, line, point)
    }
  }
}

proof fn foot_is_within(gap: Int, dx: Int, dy: Int, x: Int, y: Int, part: Int, whole: Int) {
  require part == dx * x + dy * y and whole == square(dx, dy) and 0 < part < whole
  require foot_is_near(gap, dx, dy, x, y)
  claim square(dx * part - x * whole, dy * part - y * whole) < (gap * whole) * (gap * whole)

  aside = dx * y - dy * x
  prove square(dx * part - x * whole, dy * part - y * whole) == aside * aside * whole
}

proof fn start_is_nearest(gap: Int, dx: Int, dy: Int, x: Int, y: Int, part: Int, whole: Int) {
  require 0 <= part and whole > 0 and dx * x + dy * y <= 0
  require square(dx * part - x * whole, dy * part - y * whole) < (gap * whole) * (gap * whole)
  claim square(x, y) < gap * gap
}

proof fn squares_are_nonnegative(x: Int, y: Int) { claim x * x >= 0 and y * y >= 0 }

proof fn no_place_is_nearer(gap: Int, dx: Int, dy: Int, x: Int, y: Int, part: Int, whole: Int) {
  require 0 <= part <= whole and whole > 0
  require square(dx * part - x * whole, dy * part - y * whole) < (gap * whole) * (gap * whole)
  claim foot_is_near(gap, dx, dy, x, y)

  (along, aside, length) = (dx * x + dy * y, dx * y - dy * x, square(dx, dy))
  if along <= 0 {
    // The point is behind the start. The next case is this one, seen from the other end.
    start_is_nearest(gap, dx, dy, x, y, part, whole)
  } else if along >= length {
    start_is_nearest(gap, -dx, -dy, x - dx, y - dy, whole - part, whole)
  } else {
    apart = square(dx * part - x * whole, dy * part - y * whole)
    past = length * part - along * whole

    // This is Pythagoras, with the foot at the right angle.
    prove apart * length == past * past + (aside * aside) * (whole * whole)
    squares_are_nonnegative(past, 0)
    scaling_keeps_order(apart, (gap * whole) * (gap * whole), length)
  }
}

spec fn has_an_end_near(gap: Gap, a: Segment, b: Segment) -> Bool {
  is_near(gap, a, b.from)
    or is_near(gap, a, b.to)
    or is_near(gap, b, a.from)
    or is_near(gap, b, a.to)
}

proof fn nearest_places_include_an_end(gap: Gap, a: Segment, b: Segment) {
  claim come_within(gap, a, b) == (touch(a, b) or has_an_end_near(gap, a, b))

  // Any end that's near gives two places that are, as it does for this one.
  near_end_is_within(gap, a, b, b.from)
  prove every places: Places {
    if places.are_within(gap, a, b) { touch(a, b) or has_an_end_near(gap, a, b) }
  } by {
    slide_to_an_end(gap, a, b, places)
  }
}

proof fn near_end_is_within(gap: Gap, a: Segment, b: Segment, end: Point) {
  require end == b.from or end == b.to
  claim if is_near(gap, a, end) { come_within(gap, a, b) and come_within(gap, b, a) }

  prove every places: Places {
    if places.is_near(gap, a, end) { come_within(gap, a, b) and come_within(gap, b, a) }
  } by {
    at_end = Places { ..places, second: if end == b.from { 0 } else { places.whole } }
    prove at_end.are_within(gap, a, b)
    prove at_end.swapped().are_within(gap, b, a)
  }
}

// Where the two lines would cross if they went on forever. For parallel lines `whole` is 0, and
// this is a way to slide along both that keeps the gap.
spec fn crossing_of(a: Segment, b: Segment) -> Places {
  opaque

  claim result.whole >= 0 and result.across(a, b) == 0 and result.down(a, b) == 0
  claim result.whole > 0 or result.first != 0 or result.second != 0

  whole = offside(a, b.from) - offside(a, b.to)
  (first, second) = (-offside(b, a.from), offside(a, b.from))
  if whole > 0 { return Places { first, second, whole } }
  if whole < 0 {
    return Places { first: -first, second: -second, whole: -whole }
  }

  if a.from.x != a.to.x {
    return Places { first: b.to.x - b.from.x, second: a.to.x - a.from.x, whole: 0 }
  }

  if a.from.y != a.to.y {
    return Places { first: b.to.y - b.from.y, second: a.to.y - a.from.y, whole: 0 }
  }

  Places { first: 1, second: 0, whole: 0 }
}

// How far a place is beyond the end of its segment.
spec fn excess(part: Int, whole: Int) -> Int {
  if part < 0 { -part } else { max(part - whole, 0) }
}

// How far a place can go toward the one at `goal`, before it comes to the end of its segment.
spec fn slack(part: Int, whole: Int, goal: Int) -> Int {
  if goal < 0 { part } else { whole - part }
}

// Both places slide toward the crossing, which only brings them closer, until one comes to an end.
proof fn slide_to_an_end(gap: Gap, a: Segment, b: Segment, places: Places) {
  require places.are_within(gap, a, b)
  claim touch(a, b) or has_an_end_near(gap, a, b)

  goal = crossing_of(a, b)
  (first_excess, second_excess) = (excess(goal.first, goal.whole), excess(goal.second, goal.whole))
  first_slack = slack(places.first, places.whole, goal.first)
  second_slack = slack(places.second, places.whole, goal.second)
  if first_excess == 0 and second_excess == 0 {
    // The crossing is on both segments, so they touch.
    both_ways(a, b, goal)
  } else if second_excess > 0 and second_slack * first_excess <= second_excess * first_slack {
    second_ends_first(gap, a, b, places, goal)
  } else {
    second_ends_first(gap, b, a, places.swapped(), goal.swapped())
  }
}

proof fn stays_on_segment(part: Int, whole: Int, goal: Int, goal_whole: Int, stay: Int, go: Int) {
  require 0 <= part <= whole and goal_whole >= 0 and stay >= 0 and go >= 0
  require go * excess(goal, goal_whole) <= stay * slack(part, whole, goal)
  claim 0 <= stay * part + go * goal <= stay * whole + go * goal_whole
}

proof fn stays_within(gap: Int, x: Int, y: Int, whole: Int, stay: Int, more: Int) {
  require gap > 0 and whole > 0 and stay > 0 and more >= stay * whole
  require square(x, y) < (gap * whole) * (gap * whole)
  claim more > 0 and square(stay * x, stay * y) < (gap * more) * (gap * more)

  scaling_keeps_order(square(x, y), (gap * whole) * (gap * whole), stay * stay)
  product_grows(gap * stay * whole, gap * stay * whole, gap * more, gap * more)
}

proof fn second_ends_first(gap: Gap, a: Segment, b: Segment, places: Places, goal: Places) {
  require places.are_within(gap, a, b)
  require goal.whole >= 0 and goal.across(a, b) == 0 and goal.down(a, b) == 0
  require excess(goal.second, goal.whole) > 0
  require slack(places.second, places.whole, goal.second) * excess(goal.first, goal.whole)
    <= excess(goal.second, goal.whole) * slack(places.first, places.whole, goal.first)
  claim is_near(gap, a, b.from) or is_near(gap, a, b.to)

  (stay, go) = (excess(goal.second, goal.whole), slack(places.second, places.whole, goal.second))
  slid = Places {
    first: stay * places.first + go * goal.first,
    second: stay * places.second + go * goal.second,
    whole: stay * places.whole + go * goal.whole,
  }

  prove slid.second == 0 or slid.second == slid.whole
  stays_on_segment(places.first, places.whole, goal.first, goal.whole, stay, go)
  prove slid.across(a, b) == stay * places.across(a, b) + go * goal.across(a, b)
  prove slid.down(a, b) == stay * places.down(a, b) + go * goal.down(a, b)
  stays_within(gap, places.across(a, b), places.down(a, b), places.whole, stay, slid.whole)
  within_an_end(gap, a, b, slid)
}

proof fn within_an_end(gap: Gap, a: Segment, b: Segment, places: Places) {
  require places.are_within(gap, a, b) and (places.second == 0 or places.second == places.whole)
  claim is_near(gap, a, b.from) or is_near(gap, a, b.to)

  // The second place is one of b's ends.
  prove places.is_near(gap, a, if places.second == 0 { b.from } else { b.to })
}
