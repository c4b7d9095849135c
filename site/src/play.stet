// The page's state, and all the ways that a person can change it.
import ./body { Vector }
import ./book
import ./guest { Guest }
import ./mattress { chamber_at }
import ./night { Night, friday, ticks_per_second }

// The hosts swear that there's no hole, but it's always in this chamber.
const first_hole = 6

const first_guests: List<Guest> = [:gus, :mabel]

pub data Pointer { id: Int, at: Vector }

pub table Tool | label: Str | hint: Str {
  hand         | "Hand"     | "Press the mattress, or drag a sleeper."
  pin          | "Pin"      | "Pick a chamber to prick."
  patch        | "Patch"    | "Pick a hissing chamber to patch."
}

pub var tonight = bedtime(first_guests)
pub live is_weekend = @tonight.weekend is not none
pub var tool = Tool.hand

// Why a tool did nothing, and how many times that's been said.
pub var notice: Text? = none
pub var notice_count = 0

// The pointer that's holding something. Any other finger is ignored until it lets go.
var holder: Pointer? = none
pub live is_holding = @holder is not none

fn bedtime(guests: [Guest]) -> Night {
  var fresh = Night(guests)
  _ = fresh.prick(first_hole)
  fresh
}

task keep_time {
  var last_frame = await Window.next_frame()
  var ticks_due = 0.0
  loop {
    now = await Window.next_frame()

    // A hidden tab gets no frames, and the night waits for it.
    ticks_due += min(now - last_frame, 250.0) / 1000.0 * F64(ticks_per_second)
    last_frame = now

    // Rounding keeps a screen that runs at the same rate to one tick a frame, despite its jitter.
    while ticks_due >= 0.5 {
      @tonight.tick()
      ticks_due -= 1.0
    }
  }
}

// A button or a key that's let go in another window is never reported.
task let_go_on_blur {
  loop {
    await Window.wait_for(["blur"])
    let_go()
  }
}

pub fn toggle_guest(guest: Guest) {
  // A sleeper who has gone can't report that the key that held them was let go.
  if @tonight.is_carried(guest) { let_go() }
  if @tonight.has(guest) { @tonight.send_off(guest) } else { @tonight.drop_in(guest) }
}

pub fn toggle_hurry() { @tonight.toggle_hurry() }

pub fn start_over() {
  begin(match @tonight.weekend {
    some(weekend) => friday(weekend.number)
    none => bedtime(@tonight.sleepers.map(sleeper => sleeper.guest))
  })
}

pub fn toggle_weekend() {
  begin(if @is_weekend { bedtime(first_guests) } else { friday(1) })
}

// After Sunday comes the next weekend.
pub fn go_on() {
  weekend = @tonight.weekend else return
  if weekend.day == :sunday { return begin(friday(weekend.number + 1)) }
  if @tonight.next() is some(tomorrow) { begin(tomorrow) }
}

pub fn top_up_and_go_on() {
  if @tonight.next(should_top_up: true) is some(tomorrow) { begin(tomorrow) }
}

fn begin(take fresh: Night) {
  let_go()
  book.put_away()
  @tonight = fresh
}

pub fn work_pump() { @tonight.work_pump() }

pub fn touch_pump(pointer: Pointer) {
  if take_hold(pointer) { @tonight.hold_pump() }
}

pub fn choose(chosen: Tool) { @tool = chosen }

pub fn touch_mattress(pointer: Pointer, x: F64) {
  chamber = chamber_at(x)
  match @tool {
    :hand => if take_hold(pointer) { @tonight.press(x) }
    :pin => if not @tonight.prick(chamber) {
      show_notice("Chamber {chamber + 1} has a hole already.")
    }
    :patch => if not @tonight.patch(chamber) {
      has_hole = @tonight.bed.air.chambers[chamber].seal == :holed
      show_notice(
        if has_hole { "The tin is empty." } else { "Chamber {chamber + 1} has no hole to patch." }
      )
    }
  }
}

action show_notice(words: Text) {
  restart if running

  @notice = words
  @notice_count += 1
  await sleep(5s)
  @notice = none
}

pub fn touch_sleeper(pointer: Pointer, guest: Guest) {
  if take_hold(pointer) { @tonight.pick_up(guest) }
}

pub fn move_pointer(pointer: Pointer) {
  if @holder is some(holder) and holder.id == pointer.id {
    @tonight.drag(pointer.at - holder.at)
    @holder = pointer
  }
}

pub fn lift_pointer(id: Int) {
  if @holder?.id == id { let_go() }
}

fn take_hold(pointer: Pointer) -> Bool {
  if @holder is not none { return false }
  @holder = pointer
  true
}

fn let_go() {
  @holder = none
  @tonight.let_go()
}
