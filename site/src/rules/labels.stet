// Where the keyframes' letters and the crossings' labels go, in the ring and on the map.
import ./geometry { Point }
import ./room { Footprint, Reach, Room, is_inside_fence, overlap }

// These are the sizes that views/ draws, which styles/ring.css enlarges on a phone. A keyframe's
// `pin` is as wide as its `cover`, but reaches further when it's turned to make a diamond.
pub table Scale | cover: Int | pin: Reach      | dot: Reach    | number: Reach | label: Reach {
  usual         | 92         | Reach(64, 64)   | Reach(28, 28) | Reach(45, 45) | Reach(109, 38)
  phone         | 148        | Reach(103, 103) | Reach(45, 45) | Reach(72, 72) | Reach(175, 61)
}

// More keyframes than this at one spot are left in a pile.
const most_set_aside = 4

// If a letter is set aside, its keyframe is drawn as a dot.
pub type Lettering = alone | aside(Point) | piled

pub fn would_cover(a: Point, b: Point, scale: Scale) -> Bool {
  a.squared_distance(b) < scale.cover * scale.cover
}

// Keyframes that would cover each other have their letters in the nearest room.
pub fn letterings(keyframes: [Point], numbers: [Point], scale: Scale) -> List<Lettering> {
  crowds = keyframes.map(point => crowd_at(point, keyframes, scale))
  var room = Room(scale.pin), letters = List<Lettering>()
  for middle in numbers { room.keep_off(Footprint { middle, reach: scale.number }) }
  for i, middle in keyframes {
    room.keep_off(Footprint {
      middle,
      reach: if crowds[i] == :few { scale.dot } else { scale.pin },
    })
  }

  for i, point in keyframes {
    if crowds[i] == :few and room.nearest(point) is some(middle) {
      room.keep_off(Footprint { middle, reach: scale.pin })
      letters.push(:aside(middle))
    } else {
      letters.push(if crowds[i] == :one { :alone } else { :piled })
    }
  }

  letters
}

type Crowd = one | few | many

// Those that are within half of the distance all cover each other, and not just this one.
fn crowd_at(point: Point, keyframes: [Point], scale: Scale) -> Crowd {
  near = keyframes.filter(other => would_cover(point, other, scale))
  at_spot = near.count(other => 4 * point.squared_distance(other) < scale.cover * scale.cover)
  if near.size == 1 { :one } else if at_spot <= most_set_aside { :few } else { :many }
}

// All that's drawn for a keyframe.
pub fn Lettering.footprints(self, keyframe: Point, scale: Scale) -> List<Footprint> {
  :aside(middle) = self else return [Footprint { middle: keyframe, reach: scale.pin }]
  [Footprint { middle: keyframe, reach: scale.dot }, Footprint { middle, reach: scale.pin }]
}

spec fn is_off_numbers(middle: Point, numbers: [Point], scale: Scale) -> Bool {
  label = Footprint { middle, reach: scale.label }
  is_inside_fence(label) and every number in numbers {
    not overlap(label, Footprint { middle: number, reach: scale.number })
  }
}

spec fn is_room(
  middle: Point,
  numbers: [Point],
  keyframes: [Footprint],
  labels: [Point],
  scale: Scale,
) -> Bool {
  label = Footprint { middle, reach: scale.label }
  is_off_numbers(middle, numbers, scale)
    and (every keyframe in keyframes { not overlap(label, keyframe) })
    and every other in labels {
      not overlap(label, Footprint { middle: other, reach: scale.label })
    }
}

spec fn are_placed(
  places: [Point],
  crossings: [Point],
  numbers: [Point],
  keyframes: [Footprint],
  scale: Scale,
) -> Bool {
  places.size <= crossings.size and every i, place in places {
    is_off_numbers(place, numbers, scale) and every other: Point {
      if is_room(other, numbers, keyframes, places[..i], scale) {
        is_room(place, numbers, keyframes, places[..i], scale)
          and place.squared_distance(crossings[i]) <= other.squared_distance(crossings[i])
      }
    }
  }
}

// Each crossing's label goes in the nearest room that's off the numbers, the keyframes and the
// labels before it. If the ring has no room left, it still keeps off the numbers.
pub fn label_places(
  crossings: [Point],
  numbers: [Point],
  keyframes: [Footprint],
  scale: Scale,
) -> List<Point> {
  claim result.size == crossings.size and are_placed(result, crossings, numbers, keyframes, scale)

  var off_numbers = Room(scale.label)
  for middle in numbers {
    off_numbers.keep_off(Footprint { middle, reach: scale.number })
  }

  var room = copy off_numbers, places = List<Point>()
  for i, footprint in keyframes {
    invariant every place: Point {
      room.has(place) == is_room(place, numbers, keyframes[..i], places, scale)
    }

    room.keep_off(footprint)
  }

  for i, crossing in crossings {
    invariant room.reach == scale.label and places.size == i
    invariant every place: Point {
      room.has(place) == is_room(place, numbers, keyframes, places, scale)
    }

    middle = room.nearest(crossing)
      else off_numbers.nearest(crossing)
      else panic("thirty numbers can't cover the ring")
    room.keep_off(Footprint { middle, reach: scale.label })
    places.push(middle)
  }

  places
}
