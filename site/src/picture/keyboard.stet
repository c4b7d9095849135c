// The keyboard does what a pointer can, by acting as one.
import vectors { vec2 }
import widgets/list_keys
import ../air { chamber_count }
import ../body { Vector }
import ../guest { Guest }
import ../mattress { chamber_middle }
import ../play { Pointer }
import ./aim

// No real pointer that's down has this id.
const pointer_id = -1

// How far the arrows have moved sleepers, in all. Only the changes in it matter.
var carried: Vector = vec2(0.0, 0.0)

table direction_of(key: Str) -> Vector? {
  "ArrowLeft"  => vec2(-1.0, 0.0)
  "ArrowRight" => vec2(1.0, 0.0)
  "ArrowUp"    => vec2(0.0, 1.0)
  "ArrowDown"  => vec2(0.0, -1.0)
  else         => none
}

pub fn carry(guest: Guest, event: KeyEvent) {
  direction = direction_of(event.key) else return
  if event.alt or event.meta { return }
  event.prevent_default()
  play.touch_sleeper(Pointer { id: pointer_id, at: @carried }, guest)
  @carried += direction * (if event.repeat { 12.0 } else { 50.0 })
  play.move_pointer(Pointer { id: pointer_id, at: @carried })
}

pub fn let_go() { play.lift_pointer(pointer_id) }

// An unseen control over the mattress. The arrows choose a chamber, and Space or Enter uses the
// tool.
pub view ChamberPicker() {
  live chamber = aim.for_keys
  live pointer = Pointer { id: pointer_id, at: vec2(chamber_middle(@chamber), 0.0) }

  fn press(event: KeyEvent) {
    if event.alt or event.meta { return }
    if list_keys.move_for(event.key, :row) is some(move) {
      event.prevent_default()
      next = list_keys.item_after(move, @chamber, chamber_count, :stop, _ => true) else return
      aim.pick(next)
      play.move_pointer(@pointer)
    } else if event.key is " " | "Enter" {
      event.prevent_default()
      if event.repeat { return }
      aim.pick(@chamber)
      play.touch_mattress(@pointer, @pointer.at.x)
    }
  }

  <rect
    x="146"
    y="430"
    width="908"
    height="226"
    rx="20"
    fill="none"
    tabindex="0"
    role="slider"
    aria-label="Chamber"
    aria-description="Press Space to use your tool on it."
    aria-valuemin="1"
    aria-valuemax={chamber_count}
    aria-valuenow={@chamber + 1}
    aria-valuetext="{@chamber + 1}, {play.tonight.bed.air.chambers[@chamber].seal.name}"
    on.focus={aim.focus()}
    on.keydown={press(event)}
    on.keyup={if event.key is " " | "Enter" { let_go() }}
    on.blur={
      let_go()
      aim.blur()
    }
  />
}
