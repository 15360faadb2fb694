// Where the labels go in the ring and on the map. The sizes are those that views/ draws.
import ./geometry { Point }
import ./room { Mark, Reach, Room, is_inside_fence, overlap }

// styles/ring.css draws numbers, keyframes and labels larger on a phone.
pub table Scale | number: Reach          | pin: Reach               | label: Reach {
  usual         | Reach { x: 45, y: 45 } | Reach { x: 64, y: 64 }   | Reach { x: 109, y: 38 }
  phone         | Reach { x: 72, y: 72 } | Reach { x: 103, y: 103 } | Reach { x: 175, y: 61 }
}

spec fn is_off_numbers(middle: Point, numbers: [Point], scale: Scale) -> Bool {
  label = Mark { middle, reach: scale.label }
  is_inside_fence(label) and every number in numbers {
    not overlap(label, Mark { middle: number, reach: scale.number })
  }
}

spec fn is_room(
  middle: Point,
  numbers: [Point],
  keyframes: [Mark],
  labels: [Point],
  scale: Scale,
) -> Bool {
  label = Mark { middle, reach: scale.label }
  is_off_numbers(middle, numbers, scale)
    and (every keyframe in keyframes { not overlap(label, keyframe) })
    and every other in labels {
      not overlap(label, Mark { middle: other, reach: scale.label })
    }
}

spec fn are_placed(
  places: [Point],
  crossings: [Point],
  numbers: [Point],
  keyframes: [Mark],
  scale: Scale,
) -> Bool {
  places.size <= crossings.size and every i, place in places {
    is_off_numbers(place, numbers, scale) and every other: Point {
      if is_room(other, numbers, keyframes, places[..i], scale) {
        is_room(place, numbers, keyframes, places[..i], scale)
          and place.squared_distance(crossings[i]) <= other.squared_distance(crossings[i])
      }
    }
  }
}

// Each crossing's label goes in the nearest room that's off the numbers, the keyframes and the
// labels before it. If the ring has no room left, it still keeps off the numbers.
pub fn label_places(
  crossings: [Point],
  numbers: [Point],
  keyframes: [Mark],
  scale: Scale,
) -> List<Point> {
  claim result.size == crossings.size and are_placed(result, crossings, numbers, keyframes, scale)

  var off_numbers = Room(scale.label)
  for i, middle in numbers {
    invariant off_numbers.reach == scale.label
    invariant every place: Point {
      off_numbers.has(place) == is_off_numbers(place, numbers[..i], scale)
    }

    off_numbers.keep_off(Mark { middle, reach: scale.number })
  }

  var room = copy off_numbers, places = List<Point>()
  for i, mark in keyframes {
    invariant room.reach == scale.label
    invariant every place: Point {
      room.has(place) == is_room(place, numbers, keyframes[..i], places, scale)
    }

    room.keep_off(mark)
  }

  for i, crossing in crossings {
    invariant room.reach == scale.label and places.size == i
    invariant every place: Point {
      room.has(place) == is_room(place, numbers, keyframes, places, scale)
    }

    invariant are_placed(places, crossings, numbers, keyframes, scale)

    middle = room.nearest(crossing)
      else off_numbers.nearest(crossing)
      else panic("thirty numbers can't cover the ring")
    room.keep_off(Mark { middle, reach: scale.label })
    places.push(middle)
  }

  places
}
