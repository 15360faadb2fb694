// The panel for laying out a course.
import icons { Icon }
import extra/sortable { Sortable }
import ../rules/obstacle { Kind, Obstacle }
import ../state/document
import ../state/obstacles
import ../words
import ./slider { Slider }
import ./wing_chooser { WingChoosers }

pub view CourseEditor() {
  <section>
    <label>
      "Course name"
      <input
        maxlength="60"
        value={document.plan.name}
        on.input={document.change(plan => plan.name = copy value)}
      />
    </label>
    <div class="row">
      for kind in Kind.all {
        <button disabled={document.plan.is_full()} on.click={obstacles.add(kind)}>
          <Icon name={icons.plus}/>"Add {kind.name}"
        </button>
      }
    </div>
  </section>
  <section class="editor" aria-label="Obstacle">
    if obstacles.selected is some(index) {
      <Fields obstacle={document.plan.obstacles[index]} number={index + 1}/>
      <WingChoosers jump={index}/>
    } else {
      <h2>"Lay out the course"</h2>
      <p class="muted">
        "Click the grass to put the next jump there. Drag an obstacle to move it, and its round handle to turn it."
      </p>
      <p class="muted">
        "Each number stands on the side that the dog must come from. The dog finds its own line. Select a wrap or a backside to choose its wing."
      </p>
    }
  </section>
  if not document.plan.obstacles.is_empty() { <Order/> }
}

view Fields(obstacle: Obstacle, number: Int) {
  live other_kind = if obstacle.kind == :jump { Kind.tunnel } else { Kind.jump }

  <h2>"{obstacle.kind.label} {number}"</h2>
  <label class="setting">
    <span>"Angle"</span>
    <Slider
      min="0"
      max="355"
      step="5"
      value={obstacle.heading}
      on.input={obstacles.preview(it => it.heading = value)}
    />
  </label>
  if obstacle.kind == :tunnel {
    <label class="setting">
      <span>"Bend"</span>
      <Slider
        min="-180"
        max="180"
        step="10"
        value={obstacle.bend}
        on.input={obstacles.preview(it => it.bend = value)}
      />
    </label>
  }
  <div class="row">
    <button class="small" on.click={obstacles.change(it => it.flip())}>
      <Icon name={icons.arrow_left_right}/>"Other side"
    </button>
    <button class="small" on.click={obstacles.change(it => it.kind = @other_kind)}>
      "Make {@other_kind.name}"
    </button>
    <button class="small ghost end" on.click={obstacles.remove()}>
      <Icon name={icons.trash}/>"Delete"
    </button>
  </div>
}

view Order() {
  <section class="order">
    <h2>"Running order"</h2>
    <Sortable
      items={document.plan.obstacles}
      id={obstacle => obstacle.id}
      name={obstacle => "{obstacle.kind.label} at {place(obstacle)}"}
      label="Running order"
      on.move={document.change(plan => plan.renumber(value.from.index, value.to.index))}
    >
      view row(obstacle) {
        index = document.plan.find(obstacle.id) else return
        <button
          class="plain"
          aria-pressed={obstacles.selected == index}
          on.click={obstacles.select(obstacle.id)}
        >
          "{obstacle.kind.label} {index + 1}"
        </button>
        <small class="muted">{place(obstacle)}</small>
      }
    </Sortable>
  </section>
}

fn place(obstacle: Obstacle) -> Text {
  "{words.meters(obstacle.center.x)} across, {words.meters(obstacle.center.y)} down"
}
