// The keyboard does what a pointer can, by acting as one.
import vectors { vec2 }
import widgets/list_keys
import ../air { chamber_count }
import ../body { Vector }
import ../mattress { chamber_middle }
import ../play { Pointer }
import ../presses
import ../sleeper { Sleeper, drop_height }
import ./aim

// No real pointer that's down has this id.
const pointer_id = -1

// The keys that are holding something, which is let go with the last of them. presses.keys_down
// can't stand in for these. It also has keys that hold nothing, such as Shift, or an arrow that
// went down before the focus came here, and those have to keep the book shut but not keep a hold
// going.
var held_keys = Set<Text>()

// Where the arrows are carrying a sleeper to.
var carried: Vector = vec2(0.0, 0.0)

table direction_of(key: Str) -> Vector? {
  "ArrowLeft"  => vec2(-1.0, 0.0)
  "ArrowRight" => vec2(1.0, 0.0)
  "ArrowUp"    => vec2(0.0, 1.0)
  "ArrowDown"  => vec2(0.0, -1.0)
  else         => none
}

pub fn carry(held: Sleeper, event: KeyEvent) {
  direction = direction_of(event.key) else return
  if event.alt or event.meta { return }
  event.prevent_default()
  if not play.is_holding { @carried = held.body.position }
  hold(event)
  play.touch_sleeper(Pointer { id: pointer_id, at: @carried }, held.guest)
  to = @carried + direction * (if event.repeat { 12.0 } else { 50.0 })

  // If this ran on out of reach, the opposite arrow would take as long to bring it back.
  @carried = vec2(to.x.clamp(0.0, mattress.width), to.y.clamp(0.0, drop_height))
  play.move_pointer(Pointer { id: pointer_id, at: @carried })
}

fn hold(event: KeyEvent) {
  // A key that was down when the last hold was cut short may never have been reported.
  if not play.is_holding { @held_keys = Set() }
  _ = @held_keys.add(event.key)
}

pub fn release(event: KeyEvent) {
  _ = @held_keys.swap_remove(event.key)
  if @held_keys.is_empty() or presses.releases_every_key(event.key) { let_go() }
}

pub fn let_go() { play.lift_pointer(pointer_id) }

// An unseen control over the mattress. The arrows choose a chamber, and Space or Enter uses the
// tool.
pub view ChamberPicker() {
  live chamber = aim.by_keys
  live pointer = Pointer { id: pointer_id, at: vec2(chamber_middle(@chamber), 0.0) }

  fn press(event: KeyEvent) {
    if event.alt or event.meta { return }
    if list_keys.move_for(event.key, :row) is some(move) {
      event.prevent_default()
      next = list_keys.item_after(move, @chamber, chamber_count, :stop, _ => true) else return
      aim.pick(next)
      play.move_pointer(@pointer)
    } else if event.key is " " | "Enter" {
      event.prevent_default()
      if event.repeat { return }
      aim.pick(@chamber)
      hold(event)
      play.touch_mattress(@pointer, @pointer.at.x)
    }
  }

  <rect
    x="146"
    y="430"
    width="908"
    height="260"
    rx="20"
    fill="none"
    tabindex="0"
    role="slider"
    aria-label="Chamber"
    aria-description="Press Space to use your tool on it."
    aria-valuemin="1"
    aria-valuemax={chamber_count}
    aria-valuenow={@chamber + 1}
    aria-valuetext="{@chamber + 1}, {play.tonight.bed.air.chambers[@chamber].seal.name}"
    on.focus={aim.focus()}
    on.keydown={press(event)}
    on.keyup={release(event)}
    on.blur={
      let_go()
      aim.blur()
    }
  />
}
