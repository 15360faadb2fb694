// The keyframes, in the ring and on the map.
import ../rules/layout { Pin }
import ../rules/route { letter }
import ./svg { placed, polyline }

// Draws the pins in layers, from the bottom up. To make them take the pointer or the keys, pass an
// `at_spot` and an `aside` that wrap the usual ones.
pub view Pins(
  pins: List<Pin>,
  at_spot: view(Pin) = PinAtSpot,
  aside: view(Pin) = LetterAside,
  children: view(),
) {
  for pin in pins key pin.index {
    if pin.lettering is :aside(place) {
      <polyline class="letter-line" points={polyline([pin.keyframe.point, place])}/>
    }
  }
  for pin in pins key pin.index { at_spot(pin) }

  // A lost signal is drawn again, over any keyframes that would hide it.
  <g aria-hidden="true">
    for pin in pins key pin.index {
      if pin.is_lost and pin.lettering != :alone { <PinAtSpot pin={pin}/> }
    }
  </g>

  // The runners go here, since she's often right beside the letters and mustn't hide them.
  children()
  for pin in pins key pin.index {
    if pin.lettering is :aside(_) { aside(pin) }
  }
}

// What's drawn at the keyframe's own place.
pub view PinAtSpot(pin: Pin) {
  live is_dot = pin.lettering is :aside(_)

  <g
    class={if @is_dot { "spot" } else { "keyframe" }}
    class.lost={pin.is_lost}
    transform={placed(pin.keyframe.point)}
  >
    <circle class="halo" r="66"/>
    if @is_dot { <circle class="dot" r="17"/> } else { <Face pin={pin}/> }
  </g>
}

pub view LetterAside(pin: Pin) {
  :aside(place) = pin.lettering else return

  <g class="keyframe aside" class.lost={pin.is_lost} transform={placed(place)}>
    <circle class="halo" r="66"/>
    <Face pin={pin}/>
  </g>
}

view Face(pin: Pin) {
  if pin.keyframe.signal is none {
    <circle class="pin" r="42"/>
  } else {
    <rect class="pin" x="-42" y="-42" width="84" height="84" rx="14" transform="rotate(45)"/>
  }
  <text>{letter(pin.index)}</text>
}
