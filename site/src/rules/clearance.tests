import ./obstacle { Bend, Heading, Kind }
import ./slow_search { least_length, length_of }

type Nudge = Int where -150 <= it <= 150

test "the search finds a clear way if there's one, and no way by the waypoints is shorter" (
  row: [(Kind, Heading, Bend, Nudge); 3],
  ends: (Nudge, Nudge),
) {
  // The obstacles stand in a loose row between the two ends, so they're usually in the way.
  clearance = Clearance(List.filled_by(row.size, i => {
    (kind, heading, bend, nudge) = row[i]
    Obstacle(kind, Point { x: 1200 + 500 * i, y: 1100 + nudge }, heading, bend)
  }))

  (from, to) = (Point { x: 900, y: 1100 + ends.0 }, Point { x: 2500, y: 1100 + ends.1 })
  least = least_length(clearance.fences, clearance.waypoints, from, to)
  found = clearance.shortest_way(from, to)
  expect (found is none) == (least is none)

  (some(way), some(length)) = (found, least) else return
  expect way[0] == from and way[way.size - 1] == to
  expect joined(way).all(step => clearance.fences.all(fence => not step.meets(fence)))

  // The search measures each step to the nearest centimeter.
  expect length_of(way) <= length + F64(way.size)
}
