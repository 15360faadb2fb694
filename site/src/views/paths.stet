// The lines that the dog and the handler run, and the marks along them.
import ../rules/dog { Dog }
import ../rules/geometry { Offset, Point, Segment, ring_height, ring_width }
import ../rules/layout { Layout }
import ../rules/pace { leg_line }
import ../rules/route { Route }
import ../rules/run { Run }
import ../rules/spells { spells_of }
import ./svg { placed, polyline }

// A label that's more than this many centimeters from its crossing is joined to it by a line.
const stray_distance = 100

pub view DogLine(dog: Dog) {
  live points = [dog.track.steps[0].from] + dog.track.steps.map(step => step.to)

  <polyline class="dog-line" points={polyline(@points)}/>
  for (word, point) in [("Start", @points[0]), ("Finish", @points[@points.size - 1])] key word {
    <g class="line-end">
      <circle r="16" transform={placed(point)}/>
      <text transform={placed(readable(point.moved(Offset { x: 0, y: 72 })))}>{word}</text>
    </g>
  }
}

pub view BareRoute(route: Route) {
  <polyline class="route" points={polyline(route.keyframes.map(keyframe => keyframe.point))}/>
}

// Her route, in the color of the side that the dog is on.
pub view HandlerLine(route: Route, run: Run, layout: Layout) {
  <FlaggedLegs run={run}/>
  <BareRoute route={route}/>
  for i, spell in spells_of(run) key i {
    <polyline class="trail dog-{spell.side.name}" points={polyline(spell.trail(run))}/>
  }
  <Crossings run={run} layout={layout}/>
}

view FlaggedLegs(run: Run) {
  for i, flag in run.flags key i {
    match flag {
      :too_fast(leg) | :hits_obstacle(leg, _) => <FlaggedLeg line={leg_line(run.stops, leg)}/>
      :hits_dog(time) => <Collision point={run.at(time).handler}/>
      :unseen_signal(_) | :missed_turn(_) => {}
    }
  }
}

// If she stands still, there's no line to color.
view FlaggedLeg(line: Segment) {
  if line.from == line.to {
    <Collision point={line.to}/>
  } else {
    <polyline class="flagged-leg" points={polyline([line.from, line.to])}/>
  }
}

view Collision(point: Point) {
  <path
    class="collision"
    transform={placed(point)}
    d="M0 -90L20 -42L66 -62L46 -16L92 6L44 22L60 70L14 46L-8 94L-24 44L-72 60L-46 14L-92 -10L-42 -22L-58 -70L-16 -46Z"
  />
}

view Crossings(run: Run, layout: Layout) {
  live points = run.crossings.map(crossing => crossing.place)
  live places = layout.labels_for(@points)

  for i, place in @places key i {
    if place.squared_distance(@points[i]) > stray_distance * stray_distance {
      <polyline class="crossing-line" points={polyline([@points[i], place])}/>
    }
  }
  for i, place in @places key i {
    crossing = run.crossings[i]
    <g class="crossing dog-{crossing.side.name}" transform={placed(place)}>
      <rect x="-105" y="-34" width="210" height="68" rx="34"/>
      <text>{crossing.kind.label}</text>
    </g>
  }
}

// The nearest place where the fence doesn't cut a label off.
fn readable(point: Point) -> Point {
  Point { x: point.x.clamp(110, ring_width - 110), y: point.y.clamp(40, ring_height - 40) }
}
