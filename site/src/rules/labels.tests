import ./geometry { Point }

type Nearby = Int where 0 <= it <= 400

// Where a keyframe's letter is drawn.
fn shown_at(lettering: Lettering, keyframe: Point) -> Point {
  if lettering is :aside(place) { place } else { keyframe }
}

test "however keyframes are strewn, a letter is only covered where five cover each other" (
  strewn: [(Nearby, Nearby); 9],
  scale: Scale,
) {
  points = strewn.map(((x, y)) => Point { x, y })
  letters = letterings(points, [Point { x: 200, y: 200 }], scale)
  places = List.filled_by(points.size, i => shown_at(letters[i], points[i]))

  // A pin is 91 cm wide, and 1.6 times that on a phone.
  width = if scale == :phone { 146 } else { 91 }
  for i, point in points {
    if letters[i] == :piled {
      expect points.count(other => other.distance(point) <= width / 2 + 1) > 4
    } else {
      expect places.count(other => other.distance(places[i]) < width) == 1
    }

    if points.count(other => other.distance(point) <= width + 2) == 1 { expect places[i] == point }
  }
}

test "labels keep off the numbers, even a column of them with no gap" (others: [Point; 15]) {
  // She stands at x = 1000 for all four crossings.
  numbers = List.filled_by(15, i => Point { x: 1000, y: 150 * i }) + others
  spot = Point { x: 1000, y: 1400 }
  labels =
    label_places([spot; 4], numbers, [Footprint { middle: spot, reach: Scale.usual.pin }], :usual)
  expect labels.size == 4
  for label in labels {
    // A label is 210 by 68 cm, and a number is 88 cm across.
    expect numbers.all(
      number => (number.x - label.x).abs() > 149 or (number.y - label.y).abs() > 78
    )
  }
}
