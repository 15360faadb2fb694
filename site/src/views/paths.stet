// The lines that the dog and the handler run, and the marks along them.
import ../rules/dog { Dog }
import ../rules/flags { is_lost }
import ../rules/route { Keyframe, Route, letter }
import ../rules/run { Run }
import ../rules/signals { Verdict }
import ./svg { placed, polyline }

pub view DogLine(dog: Dog) {
  live points = [dog.track.steps[0].from] + dog.track.steps.map(step => step.to)

  <polyline class="dog-line" points={polyline(@points)}/>
  for (word, point) in [("Start", @points[0]), ("Finish", @points[@points.size - 1])] key word {
    <g class="line-end" transform={placed(point)}>
      <circle r="16"/>
      <text y="72">{word}</text>
    </g>
  }
}

pub view BareRoute(route: Route) {
  <polyline class="route" points={polyline(route.keyframes.map(keyframe => keyframe.point))}/>
}

// Her route, in the color of the side that the dog is on.
pub view HandlerLine(route: Route, run: Run) {
  <FlaggedLegs run={run}/>
  <BareRoute route={route}/>
  for i, spell in run.spells() key i {
    <polyline class="trail dog-{spell.side.name}" points={polyline(run.trail(spell))}/>
  }
  <Crossings run={run}/>
}

view FlaggedLegs(run: Run) {
  for i, flag in run.flags key i {
    match flag {
      :too_fast(leg) | :hits_obstacle(leg, _) => <polyline
        class="flagged-leg"
        points={polyline([run.stops[leg - 1].point, run.stops[leg].point])}
      />
      :hits_dog(frame) => <path
        class="collision"
        transform={placed(run.frames[frame].handler)}
        d="M0 -90L20 -42L66 -62L46 -16L92 6L44 22L60 70L14 46L-8 94L-24 44L-72 60L-46 14L-92 -10L-42 -22L-58 -70L-16 -46Z"
      />
      :lost_signal(_) => {}
    }
  }
}

view Crossings(run: Run) {
  for i, crossing in run.crossings key i {
    <g
      class="crossing dog-{crossing.side.name}"
      transform={placed(run.frames[crossing.frame].handler)}
    >
      <rect x="-105" y="-34" width="210" height="68" rx="34"/>
      <text>{crossing.kind.label}</text>
    </g>
  }
}

pub view KeyframeDrawing(keyframe: Keyframe, index: Size, verdict: Verdict?) {
  <g
    class="keyframe"
    class.has-signal={keyframe.signal is not none}
    class.lost={is_lost(verdict)}
    transform={placed(keyframe.point)}
  >
    <circle class="halo" r="66"/>
    if keyframe.signal is none {
      <circle class="pin" r="42"/>
    } else {
      <rect class="pin" x="-42" y="-42" width="84" height="84" rx="14" transform="rotate(45)"/>
    }
    <text>{letter(index)}</text>
  </g>
}
