// The ring, where the run is shown.
import ../rules/geometry { ring_height, ring_width }
import ../state/document
import ../state/playback
import ./paths { DogLine, HandlerLine, KeyframeDrawing }
import ./runners { Runners }
import ./scenery { Grass, ObstacleDrawing }

pub view Ring() {
  <div class="ringside">
    <div class="ring-frame">
      <svg class="ring" viewBox="0 0 {ring_width} {ring_height}" role="group" aria-label="The ring">
        <Grass/>
        if document.run is some(run) { <DogLine dog={run.dog}/> }
        for i, obstacle in document.plan.obstacles {
          <ObstacleDrawing obstacle={obstacle} number={i + 1}/>
        }
        <HandlerLine route={document.plan.route} run={document.run}/>
        for i, keyframe in document.plan.route.keyframes key i {
          <KeyframeDrawing keyframe={keyframe} index={i} run={document.run}/>
        }
        if document.run is some(run) {
          <Runners run={run} route={document.plan.route} time={playback.time}/>
        }
      </svg>
    </div>
  </div>
}
