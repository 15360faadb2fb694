// Why `Segment.meets` is right: two segments touch just when their boxes overlap, and neither lies
// wholly to one side of the other.
part of geometry

spec fn spans_zero(a: Int, b: Int) -> Bool { min(a, b) <= 0 <= max(a, b) }

spec fn straddles(a: Segment, b: Segment) -> Bool {
  spans_zero(offside(a, b.from), offside(a, b.to))
}

spec fn passes_the_test(a: Segment, b: Segment) -> Bool {
  overlap(a.from.x, a.to.x, b.from.x, b.to.x)
    and overlap(a.from.y, a.to.y, b.from.y, b.to.y)
    and straddles(a, b)
    and straddles(b, a)
}

proof fn straddling_is_touching(a: Segment, b: Segment) {
  claim passes_the_test(a, b) == touch(a, b)

  prove every places: Places {
    if places.coincide(a, b) { passes_the_test(a, b) }
  } by {
    common_point_passes(a, b, places)
  }

  if passes_the_test(a, b) {
    if offside(a, b.from) != offside(a, b.to) {
      slanted_lines_touch(a, b)
    } else {
      parallel_lines_touch(a, b)
    }
  }
}

proof fn ranges_overlap(a: Int, b: Int, c: Int, d: Int, places: Places) {
  require places.are_on_both()
  require between(a, b, places.first, places.whole) == between(c, d, places.second, places.whole)
  claim min(a, b) <= max(c, d) and min(c, d) <= max(a, b)
}

proof fn common_point_straddles(a: Segment, b: Segment, places: Places) {
  require places.coincide(a, b)
  claim straddles(a, b)

  (from, to) = (offside(a, b.from), offside(a, b.to))
  prove between(from, to, places.second, places.whole)
    == (a.to.y - a.from.y) * places.across(a, b) - (a.to.x - a.from.x) * places.down(a, b)
}

proof fn common_point_passes(a: Segment, b: Segment, places: Places) {
  require places.coincide(a, b)
  claim passes_the_test(a, b)

  ranges_overlap(a.from.x, a.to.x, b.from.x, b.to.x, places)
  ranges_overlap(a.from.y, a.to.y, b.from.y, b.to.y, places)

  // Each segment has a point on the other's line, so it can't lie wholly to one side.
  common_point_straddles(a, b, places)
  common_point_straddles(b, a, places.swapped())
}

proof fn slanted_lines_touch(a: Segment, b: Segment) {
  require straddles(a, b) and straddles(b, a) and offside(a, b.from) != offside(a, b.to)
  claim touch(a, b)

  whole = offside(a, b.from) - offside(a, b.to)
  if whole > 0 {
    prove Places { first: -offside(b, a.from), second: offside(a, b.from), whole }.coincide(a, b)
  } else {
    prove Places { first: offside(b, a.from), second: -offside(a, b.from), whole: -whole }.coincide(
      a, b,
    )
  }
}

// The two lie along one line, so an end of one is on the other.
proof fn parallel_lines_touch(a: Segment, b: Segment) {
  require passes_the_test(a, b) and offside(a, b.from) == offside(a, b.to)
  claim touch(a, b)

  prove offside(a, b.from) - offside(a, b.to) == offside(b, a.to) - offside(b, a.from)

  end_touches(a, b, b.from)
  end_touches(a, b, b.to)
  end_touches(b, a, a.from)
  end_touches(b, a, a.to)
  if a.from == b.from { both_ways(a, b, Places { first: 0, second: 0, whole: 1 }) }
}

spec fn is_amid(from: Int, to: Int, at: Int) -> Bool {
  from != to and spans_zero(from - at, to - at)
}

proof fn end_touches(a: Segment, b: Segment, end: Point) {
  require offside(a, end) == 0 and (end == b.from or end == b.to)
  claim if is_amid(a.from.x, a.to.x, end.x) or is_amid(a.from.y, a.to.y, end.y) {
    touch(a, b) and touch(b, a)
  }

  if is_amid(a.from.x, a.to.x, end.x) {
    (first, whole) = ((end.x - a.from.x).abs(), (a.to.x - a.from.x).abs())
    both_ways(a, b, Places { first, second: if end == b.from { 0 } else { whole }, whole })
  } else if is_amid(a.from.y, a.to.y, end.y) {
    (first, whole) = ((end.y - a.from.y).abs(), (a.to.y - a.from.y).abs())
    both_ways(a, b, Places { first, second: if end == b.from { 0 } else { whole }, whole })
  }
}

spec fn Places.swapped(self) -> Places { Places { first: @second, second: @first, whole: @whole } }

proof fn both_ways(a: Segment, b: Segment, places: Places) {
  require places.coincide(a, b)
  claim touch(a, b) and touch(b, a)

  prove places.swapped().coincide(b, a)
}
