import widgets/dialog { Dialog }
import widgets/shortcuts
import ../rules/collisions { safe_gap }
import ../rules/signals { half_view }
import ../rules/turn { TurnKind }
import ../state/commands
import ../words

pub view Help(on.close) {
  <Dialog class="help" aria-label="How a run is judged" on.close={on.close()}>
    <h2>"How a run is judged"</h2>
    <div class="columns">
      <div class="stack">
        <p>
          <b>"The dog"</b>
          " takes every obstacle once, in order, from the side where its number stands. It runs at one steady speed."
        </p>
        <p>
          <b>"You"</b>
          " run straight from keyframe to keyframe, and never above your top speed. If a leg asks for more, you're behind until you next reach a keyframe on time, and a dashed circle shows where you meant to be. That leg's flag names the signals that are late as a result, and they have no flags of their own. Another leg that's too fast, a collision or a missed turn still has one."
        </p>
        <p>
          <b>"A signal"</b>
          " counts if you're on time, the dog is outside a tunnel, and you're within {half_view.to_fixed(0)}° of its nose."
        </p>
        <p>
          <b>"The side"</b>
          " is the one that the dog is on when you face the way that it's running. A change is a crossing in front if you're ahead of it as you pass its line, and otherwise behind. As a rule of thumb, a new side counts only if it holds for a full second, or until the finish."
        </p>
        <p>
          <b>"A collision"</b>
          " is coming within {safe_gap} cm of the dog, or brushing an obstacle."
        </p>
      </div>
      <div class="stack">
        <p>
          <b>"A turn"</b>
          " is a backside if the dog comes from at least {words.meters(TurnKind.backside.least_overshoot)} beyond the line of the jump's bar, and a wrap if it goes next to at least {words.meters(TurnKind.wrap.least_overshoot)} behind that line. Select the jump on the Course tab to choose its wing. Left and right are the dog's, as it jumps."
        </p>
        <p>
          <b>"A turn's signal"</b>
          " is “Send out” for a backside, and “Turn to me” or “Slow down” for a wrap. It has to count, and come after the previous obstacle but before the dog commits. You set that distance, which is measured back from a wrap's bar, or from where the dog passes a backside's wing. The timeline marks the stretch that's in time."
        </p>
        <shortcuts.Sheet commands={commands.all}/>
      </div>
    </div>
    <footer><button on.click={on.close()}>"Close"</button></footer>
  </Dialog>
}
