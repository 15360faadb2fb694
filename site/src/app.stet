import ./rules/geometry { ring_height, ring_width }
import ./rules/run { Run }
import ./samples
import ./views/paths { DogLine, HandlerLine, KeyframeDrawing }
import ./views/scenery { Grass, ObstacleDrawing }

view Page() {
  live plan = samples.club_night
  live run = Run(@plan) catch _ { panic("the sample can be run") }

  <svg class="ring" viewBox="0 0 {ring_width} {ring_height}" role="img" aria-label="The ring">
    <Grass/>
    <DogLine dog={@run.dog}/>
    for i, obstacle in @plan.obstacles { <ObstacleDrawing obstacle={obstacle} number={i + 1}/> }
    <HandlerLine route={@plan.route} run={@run}/>
    for i, keyframe in @plan.route.keyframes key i {
      <KeyframeDrawing keyframe={keyframe} index={i} run={@run}/>
    }
  </svg>
}
