// The sheet to print and take into the ring.
import icons { Icon }
import extra/data_table { column }
import ../phrase { Phrase }
import ../rules/geometry { ring_height, ring_width }
import ../rules/layout { Layout }
import ../rules/plan { Plan }
import ../rules/run { Run }
import ../walk { Direction }
import ../words
import ./paths { DogLine, HandlerLine }
import ./pins { Pins }
import ./scenery { Grass, ObstacleDrawing }

pub view Sheet(plan: Plan, run: Run, layout: Layout) {
  <div class="desk">
    <article class="paper light">
      <header>
        <div>
          <h2>{plan.title()}</h2>
          <p>
            "Dog {words.speed(plan.dog_speed)} · You, at most {words.speed(plan.handler_speed)} · {words.seconds(run.dog.duration())} · {run.flags.size.with_noun("flag")}"
          </p>
        </div>
        <button class="primary" on.click={Window.print()}>
          <Icon name={icons.printer}/>"Print"
        </button>
      </header>
      <CourseMap plan={plan} run={run} layout={layout}/>
      <Legend/>
      if not run.rulings.is_empty() { <Turns lines={walk.turns(run)}/> }
      <Directions directions={walk.directions(plan, run)}/>
      <small class="muted">
        "A pace is {walk.pace_length} cm. The speeds are what you'll need with the dog. Left and right of an obstacle are as the dog takes it."
      </small>
    </article>
  </div>
}

view CourseMap(plan: Plan, run: Run, layout: Layout) {
  <svg
    class="ring"
    viewBox="0 0 {ring_width} {ring_height}"
    role="img"
    aria-label="Map of the course and your route"
  >
    <Grass/>
    <DogLine dog={run.dog}/>
    for i, obstacle in plan.obstacles { <ObstacleDrawing obstacle={obstacle} number={i + 1}/> }
    <HandlerLine route={plan.route} run={run} layout={layout}/>
    <Pins pins={layout.pins}/>
  </svg>
}

view Legend() {
  <ul class="legend">
    <li class="stroke">"The dog"</li>
    <li class="stroke dog-left">"You, with the dog on your left"</li>
    <li class="stroke dog-right">"On your right"</li>
    <li>"◇ Hand signal"</li>
  </ul>
}

view Turns(lines: List<Phrase>) {
  <section class="turns">
    <h3>"Turns"</h3>
    <ol>
      for i, line in lines key i { <li><Prose phrase={line}/></li> }
    </ol>
  </section>
}

view Directions(directions: List<Direction>) {
  // The table can't read a Phrase, so those columns say that they have no data.
  live columns = [
    column("letter", "At", sortable: false, width: 48),
    column("way", "Get there", sortable: false, width: 240, cell_class: "wrap"),
    column("place", "Stand", sortable: false, cell_class: "wrap", has_data: false),
    column("dog", "The dog is", sortable: false, cell_class: "wrap", has_data: false),
    column("signal", "Signal", sortable: false, width: 96, cell_class: "wrap"),
  ]
  live table =
    data_table.table(directions, direction => direction.letter, @columns, is_paged: false)

  <data_table.Table table={@table} label="Directions">
    // The table's own body draws only the rows that are in view, and paper needs them all.
    view body() {
      for index, row in @table.page key row.id {
        <data_table.TableRow table={@table} index={index} row={row}>
          view cell(direction, field) {
            <div>
              match field {
                "way" => <Way direction={direction}/>
                "place" => <Prose phrase={direction.place}/>
                "dog" => <Prose phrase={direction.dog}/>
                else => "{@table.cell_text(direction, field)}"
              }
            </div>
          }
        </data_table.TableRow>
      }
    }
  </data_table.Table>
}

// How to get to a keyframe, with the crossings and flags on the way.
view Way(direction: Direction) {
  {direction.way}
  for i, crossing in direction.crossings key i {
    <p class="cross-note"><Prose phrase={crossing}/></p>
  }
  for i, warning in direction.warnings key i {
    <p class="flag-note"><Icon name={icons.flag}/>" "<Prose phrase={warning.problem}/></p>
    if warning.consequence is some(line) { <p class="consequence">{line}</p> }
  }
}

// An obstacle's name and its number are kept on one line.
view Prose(phrase: Phrase) {
  {phrase.before}
  if not phrase.name.is_empty() { <span class="obstacle-name">{phrase.name}</span> }
  {phrase.after}
}
