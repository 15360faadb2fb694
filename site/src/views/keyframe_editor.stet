// The selected keyframe's timing and signal.
import icons { Icon }
import ../rules/route { Cue, Keyframe, Side, letter }
import ../rules/run { Run }
import ../state/document
import ../state/keyframes
import ../words
import ./slider { Slider }

pub view KeyframeEditor(run: Run) {
  <section class="editor" aria-label="Keyframe">
    if keyframes.selected is some(index) {
      <Fields run={run} index={index} keyframe={document.plan.route.keyframes[index]}/>
    } else {
      <h2>"Your route"</h2>
      <p class="muted">
        "Scrub to a moment, then click the grass where you want to be. Drag a letter in the ring to change where, or on the timeline to change when. Diamonds are hand signals."
      </p>
    }
    <div class="row">
      <button
        class="small"
        disabled={keyframes.at_playhead is not none}
        on.click={keyframes.add_at_playhead()}
      >
        <Icon name={icons.plus}/>"Keyframe at playhead"
      </button>
      if keyframes.selected is some(index) and index > 0 {
        <button class="small ghost end" on.click={keyframes.remove()}>
          <Icon name={icons.trash}/>"Delete {letter(index)}"
        </button>
      }
    </div>
  </section>
}

view Fields(run: Run, index: Size, keyframe: Keyframe) {
  live leeway = document.plan.route.leeway(index, document.plan.finish())
  live moment = "dog {words.whereabouts(run.dog, run.dog.time_of(keyframe.progress)).text()}"
  live cue: Cue? = keyframe.signal?.cue

  <h2>"Keyframe {letter(index)} " <small>{@moment}</small></h2>
  <label class="setting">
    <span>"When"</span>
    <Slider
      key={index}
      aria-valuetext={@moment}
      disabled={index == 0}
      min={@leeway.0}
      max={@leeway.1}
      value={keyframe.progress}
      on.input={keyframes.preview(it => it.progress = value)}
    />
  </label>
  <div class="setting">
    <label for="cue">"Signal"</label>
    <select id="cue" value={@cue} on.change={keyframes.set_cue(value)}>
      <option value="">"None"</option>
      for choice in Cue.all { <option value={choice.name}>{choice.label}</option> }
    </select>
    if keyframe.signal is some(signal) {
      <select aria-label="Hand" value={signal.hand} on.change={keyframes.set_hand(value)}>
        for hand in Side.all { <option value={hand.name}>"{hand.name} hand"</option> }
      </select>
    }
  </div>
}
