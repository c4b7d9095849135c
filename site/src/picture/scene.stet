// The whole picture, from back to front, and what a pointer can do in it.
import ../guest { Guest }
import ../hours
import ../play { Pointer }
import ./aim
import ./basket { Basket }
import ./cutaway { ChamberNumbers, Cutaway, MattressTop }
import ./figures { Figure, Snore }
import ./fist { Fist }
import ./grumbles { Grumble, SoreSpot }
import ./hand_pump { HandPump }
import ./keyboard { ChamberPicker }
import ./punctures { Aim, Jets, Punctures, Strains }
import ./room { Room }
import ./stage
import ./timepieces { NightWindow, WallClock }

type Thing = sleeper(Guest) | pump | clock | basket

// A pointer's event reaches the thing that it's on first, and then the picture, which knows where
// it was. This carries the one to the other.
var under_pointer: Thing? = none

fn pointer_of(event: PointerEvent) -> Pointer { Pointer { id: event.id, at: stage.locate(event) } }

fn touch(event: PointerEvent) {
  (pointer, thing) = (pointer_of(event), @under_pointer.take())
  if event.button != 0 { return }
  match thing {
    some(:sleeper(guest)) => play.touch_sleeper(pointer, guest)
    some(:basket) => play.toggle_guest(:biscuit)
    some(:clock) => play.toggle_hurry()
    some(:pump) => play.touch_pump(pointer)
    none => if aim.target_x(pointer.at) is some(x) { play.touch_mattress(pointer, x) }
  }
}

fn move(event: PointerEvent) {
  (pointer, thing) = (pointer_of(event), @under_pointer.take())
  play.move_pointer(pointer)
  aim.point_at(pointer.at, thing is some(:sleeper(_)))
}

pub view Scene() {
  bed = play.tonight.bed

  <svg
    id="scene"
    class.aiming={aim.pointed is not none}
    class.holding={play.is_holding}
    viewBox="0 0 {stage.width} {stage.height}"
    role="group"
    aria-label="An air mattress in a spare room, cut open to show its chambers"
    on.pointerdown={touch(event)}
    on.pointermove={move(event)}
    on.pointerup={play.lift_pointer(event.id)}
    on.pointercancel={play.lift_pointer(event.id)}
    on.touchmove={if play.is_holding { event.prevent_default() }}
    on.pointerleave={aim.point_away()}
  >
    <g aria-hidden="true">
      <Room daylight={hours.daylight(play.tonight.time)}/>
      <NightWindow time={play.tonight.time}/>
    </g>
    <g id="clock" on.pointerdown={@under_pointer = :clock}>
      <WallClock time={play.tonight.time} is_hurried={play.tonight.is_hurried}/>
    </g>
    <g
      id="basket"
      class.untouchable={play.is_weekend}
      aria-hidden="true"
      on.pointerdown={@under_pointer = :basket}
    >
      <Basket has_dog={not play.tonight.has(:biscuit)}/>
    </g>
    <MattressTop bed={bed}/>
    <Punctures bed={bed}/>
    <g id="pump" aria-hidden="true" on.pointerdown={@under_pointer = :pump}>
      <HandPump pump={play.tonight.pump} bed={bed}/>
    </g>
    <Cutaway bed={bed} seconds={play.tonight.real_seconds()}/>
    <ChamberPicker/>
    <Sleepers/>
    <g class="untouchable" aria-hidden="true">
      <ChamberNumbers/>
      <Strains tonight={play.tonight}/>
      <Jets bed={bed} sleepers={play.tonight.sleepers}/>
      if aim.shown is some(chamber) and not play.is_holding {
        <Aim bed={bed} chamber={chamber} tool={play.tool}/>
      }
      if play.tonight.hand is some(hand) { <Fist hand={hand}/> }
      <Grumble sleepers={play.tonight.sleepers}/>
    </g>
  </svg>
}

// A pin or a patch goes past the sleepers, to the mattress under them.
view Sleepers() {
  for sleeper in play.tonight.sleepers {
    <g
      id={sleeper.guest.name}
      class="sleeper"
      class.untouchable={play.tool != :hand}
      tabindex="0"
      role="application"
      aria-label="Move {sleeper.guest.title} with the arrow keys"
      on.keydown={keyboard.carry(sleeper, event)}
      on.keyup={keyboard.release(event)}
      on.blur={keyboard.let_go()}
      on.pointerdown={@under_pointer = :sleeper(sleeper.guest)}
      on.pointermove={@under_pointer = :sleeper(sleeper.guest)}
    >
      <Figure sleeper={sleeper} mood={play.tonight.mood_of(sleeper)}/>
    </g>
  }
  for sleeper in play.tonight.sleepers {
    if play.tonight.mood_of(sleeper) == :asleep { <Snore sleeper={sleeper}/> }
    if sleeper.touches_floor() { <SoreSpot sleeper={sleeper}/> }
  }
}
