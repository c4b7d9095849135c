// Every press on the page comes here first, whatever it's aimed at. The page can't know which are
// meant, so it ignores those that come just after the book has opened or closed.
import browser
import ./play

const pause_time = 750ms

// A press that began before the pause ended stays ignored, however long it's held.
var is_pointer_ignored = false
var is_key_ignored = false

task pause_as_book_turns {
  loop {
    was_open = play.is_book_open
    await until play.is_book_open != was_open
    pause()
  }
}

action pause() {
  restart if running

  // The key that turned the book may still be down, and repeating.
  @is_key_ignored = true
  await sleep(pause_time)
}

// These listeners capture, so they run before any control's own handler.
pub fn listen() {
  window.on_pointerdown(event => pointer_down(event), capture: true)
  window.on_mousedown(event => if @is_pointer_ignored { ignore(event) }, capture: true)
  window.on_click(event => click(event), capture: true)
  window.on_keydown(event => key_down(event), capture: true)
  window.on_keyup(event => key_up(event), capture: true)
}

fn pointer_down(event: browser.PointerEvent) {
  @is_pointer_ignored = pause.running
  if @is_pointer_ignored { event.stop_immediate_propagation() }
}

// A click that counts no presses comes from a key or a screen reader.
fn click(event: browser.PointerEvent) {
  if pause.running or (@is_pointer_ignored and event.detail > 0) { ignore(event) }
  @is_pointer_ignored = false
}

fn key_down(event: KeyboardEvent) {
  if event.key is not "Enter" | " " { return }
  if not event.repeat { @is_key_ignored = pause.running }
  if @is_key_ignored { ignore(event) }
}

// Space presses a button as it's let go. The page still hears of that, since it may end a hold.
fn key_up(event: KeyboardEvent) {
  if event.key == " " and @is_key_ignored { event.prevent_default() }
}

fn ignore(event: Event) {
  event.prevent_default()
  event.stop_immediate_propagation()
}
