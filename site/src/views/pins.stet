// The keyframes, in the ring and on the map.
import ../rules/flags { is_lost }
import ../rules/labels { Lettering, letterings }
import ../rules/plan { Plan }
import ../rules/route { Keyframe, letter }
import ../rules/run { Run }
import ../state/screen
import ./svg { placed, polyline }

pub data Pin { index: Size, keyframe: Keyframe, lettering: Lettering, is_lost: Bool }

// With no run, no signal is lost.
pub fn pins_of(plan: Plan, run: Run?) -> List<Pin> {
  keyframes = plan.route.keyframes
  letters = letterings(
    keyframes.map(keyframe => keyframe.point),
    plan.obstacles.map(obstacle => obstacle.marker()),
    screen.scale,
  )
  List.filled_by(keyframes.size, index => Pin {
    index,
    keyframe: keyframes[index],
    lettering: letters[index],
    is_lost: run is some(played) and is_lost(played.verdicts[index]),
  })
}

// What's drawn at the keyframe's own place.
pub view KeyframeDrawing(pin: Pin) {
  live is_dot = pin.lettering is :aside(_)

  <g
    class={if @is_dot { "spot" } else { "keyframe" }}
    class.lost={pin.is_lost}
    transform={placed(pin.keyframe.point)}
  >
    <circle class="halo" r="66"/>
    if @is_dot { <circle class="dot" r="17"/> } else { <Face pin={pin}/> }
  </g>
}

// A lost signal is drawn again, over any keyframes that would hide it.
pub view LostOnTop(pins: List<Pin>) {
  <g aria-hidden="true">
    for pin in pins key pin.index {
      if pin.is_lost and pin.lettering != :alone { <KeyframeDrawing pin={pin}/> }
    }
  </g>
}

// These join each letter that's set aside to its keyframe.
pub view Tethers(pins: List<Pin>) {
  for pin in pins key pin.index {
    if pin.lettering is :aside(place) {
      <polyline class="letter-line" points={polyline([pin.keyframe.point, place])}/>
    }
  }
}

pub view LetterAside(pin: Pin) {
  :aside(place) = pin.lettering else return

  <g class="keyframe aside" class.lost={pin.is_lost} transform={placed(place)}>
    <circle class="halo" r="66"/>
    <Face pin={pin}/>
  </g>
}

view Face(pin: Pin) {
  if pin.keyframe.signal is none {
    <circle class="pin" r="42"/>
  } else {
    <rect class="pin" x="-42" y="-42" width="84" height="84" rx="14" transform="rotate(45)"/>
  }
  <text>{letter(pin.index)}</text>
}
