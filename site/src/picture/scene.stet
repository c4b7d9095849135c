// The whole picture, from back to front, and what a pointer can do in it.
import ../hours
import ../play { Pointer }
import ./aim { Aim }
import ./basket { Basket }
import ./cutaway { ChamberNumbers, Cutaway, MattressTop }
import ./figures { Figure, Snore }
import ./fist { Fist }
import ./grumbles { Grumble, SoreSpot }
import ./hand_pump { HandPump }
import ./keyboard { ChamberPicker }
import ./punctures { Jets, Punctures, Strains }
import ./room { Room }
import ./stage
import ./targets
import ./timepieces { NightWindow, WallClock }

fn pointer_of(event: PointerEvent) -> Pointer {
  Pointer { id: event.id, at: stage.locate(event.x, event.y, event.width) }
}

fn touch(event: PointerEvent) {
  if event.button != 0 { return }
  (pointer, target) = (pointer_of(event), targets.pressed_by(event))
  match target.thing {
    some(:sleeper(guest)) => play.touch_sleeper(pointer, guest)
    some(:basket) => play.toggle_guest(:biscuit)
    some(:clock) => play.toggle_hurry()
    some(:pump) => play.touch_pump(pointer)
    none => if target.tool_x() is some(x) { play.touch_mattress(pointer, x) }
  }
}

// targets.stet tells what a click is on by the ids here, and by the class `sleeper`.
pub view Scene() {
  bed = play.tonight.bed

  <svg
    id="scene"
    class.aiming={aim.by_pointer is not none}
    class.holding={play.is_holding}
    viewBox="0 0 {stage.width} {stage.height}"
    role="group"
    aria-label="An air mattress in a spare room, cut open to show its chambers"
    on.pointerdown={touch(event)}
    on.pointermove={play.move_pointer(pointer_of(event))}
    on.pointerup={play.lift_pointer(event.id)}
    on.pointercancel={play.lift_pointer(event.id)}
    on.touchmove={if play.is_holding { event.prevent_default() }}
  >
    <g aria-hidden="true">
      <Room daylight={hours.daylight(play.tonight.time)}/>
      <NightWindow time={play.tonight.time}/>
    </g>
    <g id="clock">
      <WallClock time={play.tonight.time} is_hurried={play.tonight.is_hurried}/>
    </g>
    <g id="basket" class.untouchable={play.is_weekend} aria-hidden="true">
      <Basket has_dog={not play.tonight.has(:biscuit)}/>
    </g>
    <MattressTop bed={bed}/>
    <Punctures bed={bed}/>
    <g id="pump" aria-hidden="true">
      <HandPump pump={play.tonight.pump} bed={bed}/>
    </g>
    <Cutaway bed={bed} seconds={play.tonight.real_seconds()}/>
    <ChamberPicker/>
    <Sleepers/>
    <g class="untouchable" aria-hidden="true">
      <ChamberNumbers/>
      <Strains tonight={play.tonight}/>
      <Jets bed={bed} sleepers={play.tonight.sleepers}/>
      if aim.outlined is some(chamber) and not play.is_holding {
        <Aim bed={bed} chamber={chamber} tool={play.tool}/>
      }
      if play.tonight.hand is some(hand) { <Fist hand={hand}/> }
      <Grumble sleepers={play.tonight.sleepers}/>
    </g>
  </svg>
}

// A pin or a patch goes past the sleepers, to the mattress under them.
view Sleepers() {
  for sleeper in play.tonight.sleepers {
    <g
      id={sleeper.guest.name}
      class="sleeper"
      class.untouchable={play.tool != :hand}
      tabindex="0"
      role="application"
      aria-label="Move {sleeper.guest.title} with the arrow keys"
      on.keydown={keyboard.carry(sleeper, event)}
      on.keyup={keyboard.release(event)}
      on.blur={keyboard.let_go()}
    >
      <Figure sleeper={sleeper} mood={play.tonight.mood_of(sleeper)}/>
    </g>
  }
  for sleeper in play.tonight.sleepers {
    if play.tonight.mood_of(sleeper) == :asleep { <Snore sleeper={sleeper}/> }
    if sleeper.touches_floor() { <SoreSpot sleeper={sleeper}/> }
  }
}
