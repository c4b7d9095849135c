// When the guest book opens and closes. The page can't know which presses are meant, so the book
// has two rules that keep a press from landing on the wrong thing.
import ./play
import ./presses

// It opens by itself only after this long since seven, and since the last press ended. So the dawn
// can be seen first, and it doesn't open under a host who is still pressing things.
const quiet_time = 1500ms

// For this long after it opens or closes, no press counts.
const pause_time = 750ms

pub var is_open = false
var has_opened_tonight = false

task open_when_quiet {
  run while play.tonight.is_over() and not presses.is_any_down and not @has_opened_tonight
  restart on presses.begun

  await sleep(quiet_time)
  open()
}

task pause_after_opening_or_closing {
  loop {
    was_open = @is_open
    await until @is_open != was_open
    presses.pause(pause_time)
  }
}

pub fn open() {
  @is_open = true
  @has_opened_tonight = true
}

pub fn close() { @is_open = false }

// Closes it for a new night, at whose end it will open by itself again.
pub fn put_away() {
  close()
  @has_opened_tonight = false
}
