// How a plan's keyframes and crossings are laid out round its obstacles' numbers, in the ring and
// on the map.
import ./flags { is_lost }
import ./geometry { Point }
import ./labels { Lettering, Scale, label_places, letterings, would_cover }
import ./plan { Plan }
import ./route { Keyframe }
import ./run { Run }

// A keyframe as it's drawn.
pub data Pin { index: Size, keyframe: Keyframe, lettering: Lettering, is_lost: Bool }

// There's a pin for each keyframe, and a place in `numbers` for each obstacle.
pub type Layout { pub readonly pins: List<Pin>, numbers: List<Point>, scale: Scale }

// With no run, no signal is lost.
pub fn Layout.new(plan: Plan, run: Run?, scale: Scale) -> Layout {
  keyframes = plan.route.keyframes
  numbers = plan.obstacles.map(obstacle => obstacle.marker())
  letters = letterings(keyframes.map(keyframe => keyframe.point), numbers, scale)
  pins = List.filled_by(keyframes.size, index => Pin {
    index,
    keyframe: keyframes[index],
    lettering: letters[index],
    is_lost: run is some(played) and is_lost(played.verdicts[index]),
  })

  Layout { pins, numbers, scale }
}

// Where the label goes for a crossing at each of these points.
pub fn Layout.labels_for(self, crossings: [Point]) -> List<Point> {
  keyframes = @pins.flat_map(pin => pin.lettering.footprints(pin.keyframe.point, @scale))
  label_places(crossings, @numbers, keyframes, @scale)
}

// The pin that a press takes hold of. That's the selected one if it shares the spot, and otherwise
// the one that's pressed.
pub fn Layout.taken_by_press(self, pressed: Size, pointer: Point, selected: Size?) -> Pin {
  if selected is some(index) and @shares_spot(@pins[index], @pins[pressed], pointer) {
    return @pins[index]
  }

  @pins[pressed]
}

// In a crowd, a press on one keyframe's dot can land on the halo of one that's further off.
fn Layout.shares_spot(self, pin: Pin, pressed: Pin, pointer: Point) -> Bool {
  pin.lettering != :alone
    and pressed.lettering != :alone
    and [pressed.keyframe.point, pointer].any(
      point => would_cover(pin.keyframe.point, point, @scale)
    )
}
