// The buttons that play the run, and what's true at the playhead.
import icons { Icon }
import ../rules/run { Run }
import ../state/playback
import ../words

pub view Transport(run: Run) {
  <div class="transport">
    <div class="buttons">
      <button
        class="icon ghost"
        aria-label="Previous obstacle"
        data-tip="Previous obstacle"
        on.click={playback.go_to_previous_obstacle()}
      >
        <Icon name={icons.skip_back}/>
      </button>
      <button class="primary play" on.click={playback.toggle()}>
        if playback.is_playing {
          <Icon name={icons.pause}/>"Pause"
        } else {
          <Icon name={icons.play}/>"Play"
        }
      </button>
      <button
        class="icon ghost"
        aria-label="Next obstacle"
        data-tip="Next obstacle"
        on.click={playback.go_to_next_obstacle()}
      >
        <Icon name={icons.skip_forward}/>
      </button>
      <button
        class="icon ghost"
        aria-label="Slow motion"
        data-tip="Slow motion"
        aria-pressed={playback.is_slow}
        on.click={playback.toggle_slow()}
      >
        <Icon name={icons.snail}/>
      </button>
      <span class="clock">{words.seconds(playback.time)}</span>
    </div>
    <Readout run={run} time={playback.time}/>
  </div>
}

view Readout(run: Run, time: Int) {
  <ul class="readout" aria-label="At this moment">
    <li>"Dog {words.whereabouts(run.dog, time).text()}"</li>
    if run.side_at(time) is some(side) {
      <li class="tag dog-{side.name}">"On your {side.name}"</li>
    } else {
      <li class="tag">"No side yet"</li>
    }
    if run.at(time).dog_sees_her() {
      <li class="tag"><Icon name={icons.eye}/>"Sees you"</li>
    } else {
      <li class="tag"><Icon name={icons.eye_off}/>"Can't see you"</li>
    }
  </ul>
}
