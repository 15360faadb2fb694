// The two speeds and when the dog commits, and how the run goes with them.
import icons { Icon }
import ../advice { advise }
import ../rules/flags { Flag }
import ../rules/run { Run }
import ../state/document
import ../state/keyframes
import ../state/playback
import ../words
import ./slider { Slider }

pub view Speeds() {
  <section class="speeds" aria-label="Speeds">
    <Setting
      label="Dog's speed"
      reading={words.speed(document.plan.dog_speed)}
      max="900"
      value={document.plan.dog_speed}
      on.input={document.preview(plan => plan.dog_speed = value)}
    />
    <Setting
      label="Your top speed"
      reading={words.speed(document.plan.handler_speed)}
      max="900"
      value={document.plan.handler_speed}
      on.input={document.preview(plan => plan.handler_speed = value)}
    />
    <Setting
      label="Dog commits at"
      tip="How far before a turn the dog commits to it"
      reading={words.meters(document.plan.commit_distance)}
      max="400"
      value={document.plan.commit_distance}
      on.input={document.preview(plan => plan.commit_distance = value)}
    />
  </section>
}

// Each of these goes up in tenths, from one meter or one meter a second.
view Setting(label: Str, reading: Str, tip: Str? = none, ...Slider) {
  <label class="slider" data-tip={tip}>
    <span>{label}</span>
    <Slider aria-label={label} aria-valuetext={reading} min="100" step="10" .../>
    <b>{reading}</b>
  </label>
}

pub view Figures(run: Run) {
  live signals = run.verdicts.count(verdict => verdict is not none)

  <dl class="figures">
    <div><dt>"Time"</dt><dd>{words.seconds(run.dog.duration())}</dd></div>
    <div><dt>"Dog runs"</dt><dd>{words.meters(run.dog.length())}</dd></div>
    <div><dt>"You run"</dt><dd>{words.meters(run.handler_distance())}</dd></div>
    <div>
      <dt>"Good signals"</dt>
      <dd>"{run.verdicts.count(verdict => verdict == :counts)} of {@signals}"</dd>
    </div>
  </dl>
}

pub view Flags(run: Run) {
  fn show(flag: Flag) {
    match flag {
      :too_fast(index) | :unseen_signal(index) | :hits_obstacle(index, _) => keyframes.select(index)
      :hits_dog(_) | :missed_turn(_) => playback.seek(run.time_of(flag))
    }
  }

  <section class="flags">
    <h2>
      "Flags" if not run.flags.is_empty() { <span class="badge danger">"{run.flags.size}"</span> }
    </h2>
    if run.flags.is_empty() {
      <p class="all-clear">
        <Icon name={icons.circle_check}/>
        "No flags. Every leg is within your speed, no signal is lost, and nothing collides."
      </p>
    }
    for i, flag in run.flags_in_order() key i {
      advice = advise(run, flag)
      <button class="plain flag" on.click={show(flag)}>
        <Icon name={icons.flag}/>
        <strong>{advice.problem.text()}</strong>
        <small>{advice.remedy}</small>
        if advice.consequence is some(line) { <span class="consequence">{line}</span> }
      </button>
    }
  </section>
}
