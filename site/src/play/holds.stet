// Holding the pump, a sleeper or the mattress. Only one thing can be held at a time.
part of play

pub data Pointer { id: Int, at: Vector }

// The pointer that's holding something. Any other finger is ignored until it lets go.
var holder: Pointer? = none
pub live is_holding = @holder is not none

pub fn touch_pump(pointer: Pointer) {
  if take_hold(pointer) { @tonight.hold_pump() }
}

pub fn touch_sleeper(pointer: Pointer, guest: Guest) {
  if take_hold(pointer) { @tonight.pick_up(guest) }
}

pub fn move_pointer(pointer: Pointer) {
  if @holder is some(holder) and holder.id == pointer.id {
    @tonight.drag(pointer.at - holder.at)
    @holder = pointer
  }
}

pub fn lift_pointer(id: Int) {
  if @holder?.id == id { let_go() }
}

fn take_hold(pointer: Pointer) -> Bool {
  if @holder is not none { return false }
  @holder = pointer
  true
}

pub fn let_go() {
  @holder = none
  @tonight.let_go()
}
