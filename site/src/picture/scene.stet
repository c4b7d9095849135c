// The whole picture, from back to front.
import ../play
import ./cutaway { Cutaway, MattressTop }
import ./room { Room }
import ./stage

pub view Scene() {
  <svg
    id="scene"
    viewBox="0 0 {stage.width} {stage.height}"
    role="group"
    aria-label="An air mattress in a spare room, cut open to show its chambers"
  >
    <g aria-hidden="true"><Room/></g>
    <MattressTop bed={play.bed}/>
    <Cutaway bed={play.bed} seconds={0.0}/>
  </svg>
}
