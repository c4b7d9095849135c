// The whole picture, from back to front.
import ../play
import ./cutaway { Cutaway, MattressTop }
import ./figures { Figure, Snore }
import ./fist { Fist }
import ./room { Room }
import ./stage

pub view Scene() {
  <svg
    id="scene"
    viewBox="0 0 {stage.width} {stage.height}"
    role="group"
    aria-label="An air mattress in a spare room, cut open to show its chambers"
    on.pointerdown={if event.button == 0 { play.touch_mattress(event.id, stage.locate(event)) }}
    on.pointermove={play.move_pointer(event.id, stage.locate(event))}
    on.pointerup={play.lift_pointer(event.id)}
    on.pointercancel={play.lift_pointer(event.id)}
  >
    <g aria-hidden="true"><Room/></g>
    <MattressTop bed={play.tonight.bed}/>
    <Cutaway bed={play.tonight.bed} seconds={play.tonight.real_seconds()}/>
    for sleeper in play.tonight.sleepers {
      <g id={sleeper.guest.name} class="sleeper"><Figure sleeper={sleeper}/></g>
    }
    for sleeper in play.tonight.sleepers {
      if sleeper.mood() == :asleep { <Snore sleeper={sleeper}/> }
    }
    if play.tonight.hand is some(hand) { <Fist hand={hand}/> }
  </svg>
}
