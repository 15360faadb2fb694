// The ring, where the run is shown and its pieces are moved.
import extra/zoomable { Zoomable }
import ../rules/geometry { Offset, ring_height, ring_width }
import ../rules/obstacle { site_near }
import ../rules/pace
import ../rules/route { letter }
import ../state/document
import ../state/grip
import ../state/keyframes
import ../state/mode
import ../state/obstacles
import ../state/playback
import ../state/screen
import ./paths { BareRoute, DogLine, HandlerLine }
import ./pins { LetterAside, PinAtSpot, Pins }
import ./runners { Runners }
import ./scenery { Grass, ObstacleDrawing }
import ./svg { placed }

pub view Ring() {
  <div class="ringside">
    <div class="ring-frame"><Zoomable label="Zoomable ring" most={4.0}><Picture/></Zoomable></div>
  </div>
}

view Picture() {
  <svg
    id="ring"
    class="ring"
    viewBox="0 0 {ring_width} {ring_height}"
    role="group"
    aria-label="The ring"
  >
    <g class="ground" role="presentation" on.click={handle_click(event)}><Grass/></g>
    if document.run is some(run) { <DogLine dog={run.dog}/> }
    if mode.current == :course { <CoursePieces/> } else { <RoutePieces/> }
  </svg>
}

fn handle_click(event: PointerEvent) {
  if event.click_count > 1 { return }
  point = screen.in_ring(event.client_x, event.client_y).point()
  if mode.current == :course { obstacles.add_at(:jump, point) } else { keyframes.stand_at(point) }
}

view CoursePieces() {
  <g opacity="0.25"><BareRoute route={document.plan.route}/></g>
  for i, obstacle in document.plan.obstacles {
    <g
      class="piece"
      class.blocked={document.outcome is :blocked(number) and number == i + 1}
      role="button"
      tabindex="0"
      aria-label="Obstacle {i + 1}"
      aria-pressed={obstacles.selected == i}
      on.pointerdown={grip.press_obstacle(obstacle, event)}
      on.keydown={
        offset = nudge(event) else return
        obstacles.select(obstacle.id)
        obstacles.change(it => it.center = site_near(it.center.moved(offset)))
      }
    >
      <ObstacleDrawing obstacle={obstacle} number={i + 1}/>
    </g>
  }
  if obstacles.selected is some(index) {
    chosen = document.plan.obstacles[index]
    handle = chosen.point_at(chosen.reach() + (if chosen.kind == :jump { 150.0 } else { 50.0 }))
    <g
      class="piece dial"
      transform={placed(handle)}
      on.pointerdown={grip.press_dial(handle, chosen, event)}
    >
      <circle r="42"/>
      <path d="M19 9A21 21 0 1 1 17 -12M20 -27V-9H2" fill="none"/>
    </g>
  }
  <RunnersAtPlayhead/>
}

view RoutePieces() {
  for i, obstacle in document.plan.obstacles {
    <ObstacleDrawing obstacle={obstacle} number={i + 1}/>
  }
  if document.run is none { <BareRoute route={document.plan.route}/> }
  if document.run is some(run) {
    <HandlerLine route={document.plan.route} run={run} layout={screen.layout}/>
    here = run.at(playback.time).handler
    <circle
      class="piece"
      r="70"
      fill="transparent"
      transform={placed(here)}
      on.pointerdown={grip.press_handler(here, event)}
    />
  }
  <Pins pins={screen.layout.pins}>
    view at_spot(pin) {
      <g
        class="piece"
        role="button"
        tabindex="0"
        aria-label="Keyframe {letter(pin.index)}"
        aria-pressed={keyframes.selected == pin.index}
        on.pointerdown={grip.press_keyframe(pin.index, event)}
        on.click={grip.click_keyframe(pin.index)}
        on.keydown={
          offset = nudge(event) else return
          keyframes.select(pin.index)
          keyframes.change(it => it.point = it.point.moved(offset))
        }
      >
        <PinAtSpot pin={pin}/>
      </g>
    }

    // This takes only the pointer, since the keys reach a keyframe at its spot.
    view aside(pin) {
      <g
        class="piece"
        class.selected={keyframes.selected == pin.index}
        role="presentation"
        on.pointerdown={grip.press_keyframe(pin.index, event)}
        on.click={grip.click_keyframe(pin.index)}
      >
        <LetterAside pin={pin}/>
      </g>
    }
    <RunnersAtPlayhead/>
  </Pins>
}

view RunnersAtPlayhead() {
  run = document.run else return
  last = pace.last_reached(run.stops, playback.time)

  <Runners run={run} time={playback.time} last={screen.layout.pins[last]}/>
}

// How far a key moves the piece that has the focus. Enter only selects it.
fn nudge(event: KeyEvent) -> Offset? {
  step = if event.shift { 50 } else { 10 }
  (x, y) = match event.key {
    "ArrowLeft" => (-step, 0)
    "ArrowRight" => (step, 0)
    "ArrowUp" => (0, -step)
    "ArrowDown" => (0, step)
    "Enter" => (0, 0)
    else => return none
  }

  // The same keys would otherwise pan the ring.
  event.stop_propagation()
  event.prevent_default()
  Offset { x, y }
}
