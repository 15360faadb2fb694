// The dog and the handler, seen from above at one moment. Both are drawn a little larger than life.
import ../rules/dog { Pose }
import ../rules/geometry { Point }
import ../rules/layout { Pin }
import ../rules/pace
import ../rules/route { Cue, Signal }
import ../rules/run { Run }
import ../rules/signals { half_view }
import ../rules/vector { Vector, bearing }
import ../state/screen
import ./svg { placed, polyline, posed }

const view_reach = 520.0

// A signal is drawn for this many milliseconds after she gives it.
const signal_shown_for = 600

// The middle of her call is this many centimeters above her. It goes below her instead if that
// would leave less than the headroom to the top fence.
const call_above = 130
const call_below = 140
const call_headroom = 70

// `last` is the last keyframe that she has reached.
pub view Runners(run: Run, time: Int, last: Pin) {
  live now = run.at(time)
  live planned = pace.planned_place_at(run.stops, time)
  live signal: Signal? = if time - run.stops[last.index].arrives < signal_shown_for {
    last.keyframe.signal
  } else {
    none
  }

  <g class="runners">
    if not @now.dog.is_in_tunnel { <FieldOfView pose={@now.dog}/> }
    if @now.dog_sees_her() {
      <polyline class="sight-line" points={polyline([@now.dog.point, @now.handler])}/>
    }
    if @planned.distance(@now.handler) > 10 {
      <circle class="ghost-handler" r="52" transform={placed(@planned)}/>
    }
    <g class="handler" transform={posed(@now.handler, facing(run, last.index))}>
      <Handler signal={@signal}/>
    </g>
    <DogFigure pose={@now.dog} stride={F64(run.dog.distance_at_time(time)) / 28.0}/>
    if @signal is some(given) {
      <Call cue={given.cue} handler={@now.handler} pin={last}/>
    }
  </g>
}

view Call(cue: Cue, handler: Point, pin: Pin) {
  // It keeps clear of any letters that are set round her.
  letters = if pin.lettering is :aside(_) { screen.scale.cover } else { 0 }
  (above, below) = (call_above + letters, call_below + letters)

  <text
    class="call"
    class.unheard={pin.is_lost}
    y={if handler.y - above < call_headroom { below } else { -above }}
    transform={placed(handler)}
  >
    {cue.label}
  </text>
}

// She faces the way that she last ran, and until she has moved she watches the dog's start.
fn facing(run: Run, last: Size) -> F64 {
  for leg in reverse 1..min(last + 2, run.stops.size) {
    (from, to) = (run.stops[leg - 1].point, run.stops[leg].point)
    if from != to { return bearing(from, to) }
  }

  bearing(run.stops[0].point, run.frames[0].dog.point)
}

view FieldOfView(pose: Pose) {
  live edge = Vector.facing(half_view) * view_reach

  <radialGradient id="gaze" gradientUnits="userSpaceOnUse" cx="0" cy="0" r={view_reach}>
    <stop offset="0" stop-color="#fff3c4" stop-opacity="0.4"/>
    <stop offset="1" stop-color="#fff3c4" stop-opacity="0"/>
  </radialGradient>
  <path
    fill="url(#gaze)"
    transform={posed(pose.point, Vector.along(pose.heading).degrees())}
    d="M0 0L{@edge.x} {-@edge.y}A{view_reach} {view_reach} 0 1 1 {@edge.x} {@edge.y}Z"
  />
}

view Handler(signal: Signal?) {
  if signal is some(given) {
    <path class="arm" d={if given.hand == :left { "M0 -40L78 -92" } else { "M0 40L78 92" }}/>
  }
  <ellipse class="shirt" rx="32" ry="60"/>
  <circle class="face" cx="12" r="25"/>
  <circle class="hair" cx="2" r="27"/>
  <ellipse class="hair" cx="-36" rx="20" ry="10"/>
}

// `stride` is the phase of its gallop, in radians.
view DogFigure(pose: Pose, stride: F64) {
  live reach = (stride.sin() * 22.0).round()

  <g
    class="dog"
    class.underground={pose.is_in_tunnel}
    transform={posed(pose.point, Vector.along(pose.heading).degrees())}
  >
    <path
      class="legs"
      d="M24 -14l{@reach + 8.0} -16M24 14l{@reach + 8.0} 16M-34 -14l{-@reach - 8.0} -16M-34 14l{-@reach - 8.0} 16"
    />
    <path class="tail" d="M-48 0q-24 {@reach / 2.0 + 10.0} -46 0"/>
    <ellipse class="coat" cx="-4" rx="54" ry="23"/>
    <ellipse class="blaze" cx="32" rx="14" ry="21"/>
    <ellipse class="ears" cx="50" rx="9" ry="29"/>
    <ellipse class="coat" cx="62" rx="24" ry="18"/>
    <ellipse class="blaze" cx="76" rx="20" ry="8"/>
    <circle class="ears" cx="95" r="6"/>
  </g>
}
