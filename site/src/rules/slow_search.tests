// A slow and plain search for the shortest way, to measure the dog's line against.
import ./geometry { Point, Segment, joined }

// The length of the shortest way by any waypoints, found by trying every step until none helps.
pub fn least_length(fences: [Segment], waypoints: [Point], from: Point, to: Point) -> F64? {
  points = [from] + waypoints + [to]
  var steps = List<(Int, Int)>()
  for a in 0..points.size {
    for b in 0..a {
      line = Segment { from: points[a], to: points[b] }
      if fences.all(fence => not line.meets(fence)) { steps += [(a, b), (b, a)] }
    }
  }

  var lengths: List<F64?> = List.filled(points.size, none)
  lengths[0] = 0.0
  loop {
    var has_helped = false
    for (a, b) in steps {
      so_far = lengths[a] else continue
      length = so_far + length_of([points[a], points[b]])
      if lengths[b] is some(known) and known <= length { continue }
      lengths[b] = length
      has_helped = true
    }

    if not has_helped { return lengths[points.size - 1] }
  }
}

pub fn length_of(corners: [Point]) -> F64 {
  joined(corners).sum(step => F64(step.direction().x).hypot(F64(step.direction().y)))
}
