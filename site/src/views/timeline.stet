// The run from left to right, in a lane each for the dog, its side, her pace and her keyframes.
import icons { Icon }
import ../rules/flags { is_lost }
import ../rules/pace { speed_needed }
import ../rules/plan { Speed }
import ../rules/route { letter, per_obstacle }
import ../rules/run { Run }
import ../rules/sides { CrossingKind }
import ../rules/spells { spells_of }
import ../state/document
import ../state/grip
import ../state/keyframes
import ../state/mode
import ../state/playback
import ../words

// An arrow key moves the playhead by this many milliseconds.
const arrow_step = 100

// Her top speed is this percentage of the way up its lane.
const limit_height = 68

pub view Timeline(run: Run) {
  <div class="timeline">
    <div class="lane-names" aria-hidden="true">
      for name in ["Dog", "Side", "Your pace", "Keyframes"] { <span>{name}</span> }
    </div>
    <div class="lanes">
      <DogLane run={run}/>
      <SideLane run={run}/>
      <PaceLane run={run} top_speed={document.plan.handler_speed}/>
      <KeyframeLane run={run}/>
      <input
        class="scrubber"
        type="range"
        aria-label="Playhead"
        aria-valuetext={words.seconds(playback.time)}
        min="0"
        max={playback.duration}
        value={playback.time}
        on.input={playback.seek(value)}
        on.keydown.left.prevent={playback.seek(playback.time - arrow_step)}
        on.keydown.right.prevent={playback.seek(playback.time + arrow_step)}
      />
      <div class="playhead" style.left="{percent(run, playback.time)}%"></div>
    </div>
  </div>
}

fn percent(run: Run, time: Int) -> F64 { (F64(100 * time) / F64(run.dog.duration())).round_to(2) }

view DogLane(run: Run) {
  <div class="lane dog-lane">
    for i, section in run.dog.sections key i {
      start = run.dog.time_of((i + 1) * per_obstacle)
      if section.kind == :tunnel {
        <span
          class="in-tunnel"
          style.left="{percent(run, start)}%"
          style.width="{percent(run, run.dog.time_to_run(section.to) - start)}%"
        ></span>
      }
      <span class="milestone" style.left="{percent(run, start)}%">"{i + 1}"</span>
    }
    for i, flag in run.flags key i {
      if flag is :hits_dog(_) {
        <span
          class="milestone crash"
          role="img"
          aria-label="Collision"
          style.left="{percent(run, run.time_of(flag))}%"
        >
          "!"
        </span>
      }
    }
  </div>
}

view SideLane(run: Run) {
  <div class="lane">
    for i, spell in spells_of(run) key i {
      <span
        class="spell dog-{spell.side.name}"
        style.left="{percent(run, spell.from)}%"
        style.width="{percent(run, spell.to - spell.from)}%"
      >
        if i > 0 { <Change kind={run.crossings[i - 1].kind}/> }
        <span class="side-name">"Dog on {spell.side.name}"</span>
      </span>
    }
  </div>
}

// Every spell but the first begins with one of these.
view Change(kind: CrossingKind) {
  <span class="change" role="img" aria-label="Crossing {kind.label}">
    <Icon name={if kind == :in_front { icons.chevrons_right } else { icons.chevrons_left }}/>
    <span>{kind.label}</span>
  </span>
}

// Each leg is a bar whose height is the speed that it needs. Her top speed is a line across them.
view PaceLane(run: Run, top_speed: Speed) {
  <div class="lane">
    for leg in 1..run.stops.size {
      (from, to) = (run.stops[leg - 1], run.stops[leg])
      needed = speed_needed(from, to)
      height = min(needed.map(speed => speed * limit_height / top_speed) else 100, 100)
      <span
        class="leg"
        class.too-fast={to.is_too_fast}
        style.left="{percent(run, from.due)}%"
        style.width="{percent(run, to.due - from.due)}%"
        style.height="{height}%"
      >
        if needed is some(speed) { <span>{words.speed(speed)}</span> }
      </span>
    }
    <span class="limit" style.bottom="{limit_height}%">"top speed"</span>
  </div>
}

// Each turn's signal is in time if its keyframe is on one of these.
view TurnWindows(run: Run) {
  for i, ruling in run.rulings key i {
    turn = ruling.turn
    (from, to) = ruling.window(run.dog) else continue
    <span
      class="turn-window for-{turn.kind.name}"
      class.missed={ruling.is_missed()}
      role="img"
      aria-label="In time for the {words.turn_name(turn).text()}"
      style.left="{percent(run, from)}%"
      style.width="{percent(run, to - from)}%"
    >
      <span>{turn.kind.name}</span>
    </span>
  }
}

view KeyframeLane(run: Run) {
  fn shift(index: Size, progress: Int) {
    keyframes.select(index)
    keyframes.change(keyframe => keyframe.progress += progress)
  }

  <div class="lane keyframe-lane">
    <TurnWindows run={run}/>
    for i, stop in run.stops key i {
      if stop.late_by() > 0 {
        <span
          class="delay"
          style.left="{percent(run, stop.due)}%"
          style.width="{percent(run, min(stop.arrives, run.dog.duration()) - stop.due)}%"
        ></span>
      }
      <button
        class="plain key"
        class.has-signal={run.verdicts[i] is not none}
        class.lost={is_lost(run.verdicts[i])}
        aria-label="Timing of {letter(i)}"
        style.left="{percent(run, stop.due)}%"
        disabled={mode.current != :handling}
        aria-pressed={keyframes.selected == i}
        on.click={keyframes.select(i)}
        on.pointerdown={grip.press_timing(i, event)}
        on.keydown.left.prevent={shift(i, -5)}
        on.keydown.right.prevent={shift(i, 5)}
      >
        {letter(i)}
      </button>
    }
  </div>
}
