// The night that's being played: what keeps it ticking, what its buttons do, and what follows it.
import ./body { Vector }
import ./book
import ./guest { Guest }
import ./mattress { chamber_at }
import ./night { Night, friday, ticks_per_second }
import ./notices

part play/holds, play/tools

// The hosts swear that there's no hole, but it's always in this chamber.
const first_hole = 6

const first_guests: List<Guest> = [:gus, :mabel]

pub var tonight = bedtime(first_guests)
pub live is_weekend = @tonight.weekend is not none

fn bedtime(guests: [Guest]) -> Night {
  var fresh = Night(guests)
  _ = fresh.prick(first_hole)
  fresh
}

task keep_time {
  var last_frame = await Window.next_frame()
  var ticks_due = 0.0
  loop {
    now = await Window.next_frame()

    // A hidden tab gets no frames, and the night waits for it.
    ticks_due += min(now - last_frame, 250.0) / 1000.0 * F64(ticks_per_second)
    last_frame = now

    // Rounding keeps a screen that runs at the same rate to one tick a frame, despite its jitter.
    while ticks_due >= 0.5 {
      @tonight.tick()
      ticks_due -= 1.0
    }
  }
}

pub fn toggle_guest(guest: Guest) {
  // A sleeper who has gone can't report that the key that held them was let go.
  if @tonight.is_carried(guest) { let_go() }
  if @tonight.has(guest) { @tonight.send_off(guest) } else { @tonight.drop_in(guest) }
}

pub fn toggle_hurry() { @tonight.toggle_hurry() }

pub fn start_over() {
  begin(match @tonight.weekend {
    some(weekend) => friday(weekend.number)
    none => bedtime(@tonight.sleepers.map(sleeper => sleeper.guest))
  })
}

pub fn toggle_weekend() {
  begin(if @is_weekend { bedtime(first_guests) } else { friday(1) })
}

pub fn start_next_night(should_top_up: Bool = false) {
  if @tonight.next(should_top_up: should_top_up) is some(tomorrow) { begin(tomorrow) }
}

pub fn start_next_weekend() {
  if @tonight.weekend is some(weekend) { begin(friday(weekend.number + 1)) }
}

fn begin(take fresh: Night) {
  let_go()
  book.put_away()
  @tonight = fresh
}

pub fn work_pump() { @tonight.work_pump() }
