// The two speeds and when the dog commits, and how the run goes with them.
import icons { Icon }
import ../advice { advise }
import ../rules/flags { Flag }
import ../rules/plan { CommitDistance, Speed }
import ../rules/run { Run }
import ../state/document
import ../state/keyframes
import ../state/playback
import ../words

pub view Speeds() {
  <section class="speeds" aria-label="Speeds">
    <SpeedSlider
      label="Dog's speed"
      speed={document.plan.dog_speed}
      on.slide={document.preview(plan => plan.dog_speed = value)}
    />
    <SpeedSlider
      label="Your top speed"
      speed={document.plan.handler_speed}
      on.slide={document.preview(plan => plan.handler_speed = value)}
    />
    <CommitSlider distance={document.plan.commit_distance}/>
  </section>
}

view SpeedSlider(label: Str, speed: Speed, on.slide: Speed) {
  <label class="slider">
    <span>{label}</span>
    <input
      type="range"
      aria-label={label}
      aria-valuetext={words.speed(speed)}
      min="100"
      max="900"
      step="10"
      value={speed}
      on.input={on.slide(value)}
      on.change={document.keep()}
    />
    <b>{words.speed(speed)}</b>
  </label>
}

view CommitSlider(distance: CommitDistance) {
  <label class="slider" data-tip="How far before a turn the dog commits to it">
    <span>"Dog commits at"</span>
    <input
      type="range"
      aria-label="Dog commits at"
      aria-valuetext={words.meters(distance)}
      min="100"
      max="400"
      step="10"
      value={distance}
      on.input={document.preview(plan => plan.commit_distance = value)}
      on.change={document.keep()}
    />
    <b>{words.meters(distance)}</b>
  </label>
}

pub view Figures(run: Run) {
  live signals = run.verdicts.count(verdict => verdict is not none)

  <dl class="figures">
    <div><dt>"Time"</dt><dd>{words.seconds(run.dog.duration())}</dd></div>
    <div><dt>"Dog runs"</dt><dd>{words.meters(run.dog.length())}</dd></div>
    <div><dt>"You run"</dt><dd>{words.meters(run.handler_distance())}</dd></div>
    <div>
      <dt>"Good signals"</dt>
      <dd>"{run.verdicts.count(verdict => verdict == :counts)} of {@signals}"</dd>
    </div>
  </dl>
}

pub view Flags(run: Run) {
  fn show(flag: Flag) {
    match flag {
      :too_fast(index) | :unseen_signal(index) | :hits_obstacle(index, _) => keyframes.select(index)
      :hits_dog(_) | :missed_turn(_) => playback.seek(run.time_of(flag))
    }
  }

  <section class="flags">
    <h2>
      "Flags" if not run.flags.is_empty() { <span class="badge danger">"{run.flags.size}"</span> }
    </h2>
    if run.flags.is_empty() {
      <p class="all-clear">
        <Icon name={icons.circle_check}/>
        "No flags. Every leg is within your speed, no signal is lost, and nothing collides."
      </p>
    }
    for i, flag in run.flags_in_order() key i {
      advice = advise(run, flag)
      <button class="plain flag" on.click={show(flag)}>
        <Icon name={icons.flag}/>
        <strong>{advice.problem}</strong>
        <small>{advice.remedy}</small>
        if advice.consequence is some(line) { <span class="consequence">{line}</span> }
      </button>
    }
  </section>
}
