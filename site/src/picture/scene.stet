// The whole picture, from back to front.
import ../guest { Guest }
import ../play { Pointer }
import ./cutaway { Cutaway, MattressTop }
import ./figures { Figure, Snore }
import ./fist { Fist }
import ./hand_pump { HandPump }
import ./room { Room }
import ./stage

type Thing = sleeper(Guest) | pump

fn pointer_of(event: PointerEvent) -> Pointer { Pointer { id: event.id, at: stage.locate(event) } }

pub view Scene() {
  // A press reaches the thing that it's on first, and then the picture, which knows where it was.
  var touched: Thing? = none

  fn touch(event: PointerEvent) {
    (pointer, thing) = (pointer_of(event), @touched.take())
    if event.button != 0 { return }
    match thing {
      some(:sleeper(guest)) => play.touch_sleeper(pointer, guest)
      some(:pump) => play.touch_pump(pointer)
      none => {
        x = stage.x_on_mattress(play.tonight.bed, pointer.at) else return
        play.touch_mattress(pointer, x)
      }
    }
  }

  <svg
    id="scene"
    viewBox="0 0 {stage.width} {stage.height}"
    role="group"
    aria-label="An air mattress in a spare room, cut open to show its chambers"
    on.pointerdown={touch(event)}
    on.pointermove={play.move_pointer(pointer_of(event))}
    on.pointerup={play.lift_pointer(event.id)}
    on.pointercancel={play.lift_pointer(event.id)}
  >
    <g aria-hidden="true"><Room/></g>
    <MattressTop bed={play.tonight.bed}/>
    <g id="pump" aria-hidden="true" on.pointerdown={@touched = :pump}>
      <HandPump pump={play.tonight.pump} bed={play.tonight.bed}/>
    </g>
    <Cutaway bed={play.tonight.bed} seconds={play.tonight.real_seconds()}/>
    for sleeper in play.tonight.sleepers {
      <g
        id={sleeper.guest.name}
        class="sleeper"
        on.pointerdown={@touched = :sleeper(sleeper.guest)}
      >
        <Figure sleeper={sleeper}/>
      </g>
    }
    for sleeper in play.tonight.sleepers {
      if sleeper.mood() == :asleep { <Snore sleeper={sleeper}/> }
    }
    if play.tonight.hand is some(hand) { <Fist hand={hand}/> }
  </svg>
}
