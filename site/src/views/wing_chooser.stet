// The wings to choose from at each turn of a jump, with the time that each would give.
import ../rules/dog { Dog }
import ../rules/route { Side }
import ../rules/turn { Turn, TurnKind, choose_wing, turn_at }
import ../state/document
import ../state/obstacles
import ../words

table Choice  | label: Str     | wing: Side? {
  dogs_choice | "Dog's choice" | none
  left        | "Left wing"    | :left
  right       | "Right wing"   | :right
}

pub view WingChoosers(jump: Size) {
  for kind in TurnKind.all {
    if turn_at(document.plan.obstacles, jump, kind) is some(turn) { <WingChooser turn={turn}/> }
  }
}

view WingChooser(turn: Turn) {
  <fieldset class="wing-chooser for-{turn.kind.name}">
    <legend>{turn.kind.label}</legend>
    <div class="segmented">
      for choice in Choice.all {
        <button
          aria-pressed={turn.chosen == choice.wing}
          on.click={obstacles.change(it => choose_wing(edit it, turn.kind, choice.wing))}
        >
          <span>{choice.label}</span>
          <small>{time_with(turn, choice.wing).map(words.seconds) else "Blocked"}</small>
        </button>
      }
    </div>
  </fieldset>
}

// The whole run's time with this wing, or none if there'd be no run.
fn time_with(turn: Turn, wing: Side?) -> Int? {
  if wing == turn.chosen { return document.run?.dog.duration() }
  var course = copy document.plan.obstacles
  choose_wing(edit course[turn.jump], turn.kind, wing)
  (Dog(course, document.plan.dog_speed) catch _ { return none }).duration()
}
