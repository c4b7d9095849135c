// The whole picture, from back to front.
import ../guest { Guest }
import ../play { Pointer }
import ./cutaway { Cutaway, MattressTop }
import ./figures { Figure, Snore }
import ./fist { Fist }
import ./room { Room }
import ./stage

fn pointer_of(event: PointerEvent) -> Pointer { Pointer { id: event.id, at: stage.locate(event) } }

pub view Scene() {
  // A press on a sleeper reaches them first, and then the picture, which knows where it was.
  var touched: Guest? = none

  fn touch(event: PointerEvent) {
    (pointer, sleeper) = (pointer_of(event), @touched.take())
    if event.button != 0 { return }
    if sleeper is some(guest) {
      play.touch_sleeper(pointer, guest)
    } else if stage.x_on_mattress(play.tonight.bed, pointer.at) is some(x) {
      play.touch_mattress(pointer, x)
    }
  }

  <svg
    id="scene"
    viewBox="0 0 {stage.width} {stage.height}"
    role="group"
    aria-label="An air mattress in a spare room, cut open to show its chambers"
    on.pointerdown={touch(event)}
    on.pointermove={play.move_pointer(pointer_of(event))}
    on.pointerup={play.lift_pointer(event.id)}
    on.pointercancel={play.lift_pointer(event.id)}
  >
    <g aria-hidden="true"><Room/></g>
    <MattressTop bed={play.tonight.bed}/>
    <Cutaway bed={play.tonight.bed} seconds={play.tonight.real_seconds()}/>
    for sleeper in play.tonight.sleepers {
      <g id={sleeper.guest.name} class="sleeper" on.pointerdown={@touched = sleeper.guest}>
        <Figure sleeper={sleeper}/>
      </g>
    }
    for sleeper in play.tonight.sleepers {
      if sleeper.mood() == :asleep { <Snore sleeper={sleeper}/> }
    }
    if play.tonight.hand is some(hand) { <Fist hand={hand}/> }
  </svg>
}
