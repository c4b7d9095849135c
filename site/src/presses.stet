// Every press on the page comes here first, whatever it's aimed at. This file knows which are down,
// and can ignore them all for a while. book.stet has the rules that use both.
import browser

var pointers_down = Set<Int>()
var keys_down = Set<Text>()
pub live is_any_down = not @pointers_down.is_empty() or not @keys_down.is_empty()

// Some presses are over as they begin, such as a screen reader's click.
pub var begun = 0

// A press that began before the pause ended stays ignored, however long it's held.
var is_pointer_ignored = false
var is_key_ignored = false

pub action pause(time: Duration) {
  restart if running

  // The key that led to the pause may still be down, and repeating.
  @is_key_ignored = true
  await sleep(time)
}

// These listeners capture, so they run before any control's own handler.
pub fn listen() {
  window.on_pointerdown(event => pointer_down(event), capture: true)
  window.on_pointerup(event => pointer_up(event), capture: true)
  window.on_pointercancel(event => pointer_up(event), capture: true)
  window.on_mousedown(event => if @is_pointer_ignored { ignore(event) }, capture: true)
  window.on_click(event => click(event), capture: true)
  window.on_keydown(event => key_down(event), capture: true)
  window.on_keyup(event => key_up(event), capture: true)

  // A press that ends in a menu or in another window is never reported.
  window.on_pointermove(event => if event.buttons == 0 { pointer_up(event) }, capture: true)
}

pub fn forget_all() {
  @pointers_down = Set()
  @keys_down = Set()
}

// A Mac doesn't report the keys that are let go while Command is down, so letting go of Command
// counts for them all.
pub fn releases_every_key(key: Str) -> Bool { key == "Meta" }

fn pointer_down(event: browser.PointerEvent) {
  _ = @pointers_down.add(event.pointer_id)
  @is_pointer_ignored = pause.running
  if @is_pointer_ignored { event.stop_immediate_propagation() }
}

fn pointer_up(event: browser.PointerEvent) { _ = @pointers_down.swap_remove(event.pointer_id) }

fn click(event: browser.PointerEvent) {
  @begun += 1

  // A click with no detail comes from a key or a screen reader.
  if pause.running or (@is_pointer_ignored and event.detail > 0) { ignore(event) }
  @is_pointer_ignored = false
}

fn key_down(event: KeyboardEvent) {
  @begun += 1

  // A Mac reports Caps Lock as down for as long as it's on.
  if event.key != "CapsLock" { _ = @keys_down.add(event.code) }
  if event.key is not "Enter" | " " { return }
  if not event.repeat { @is_key_ignored = pause.running }
  if @is_key_ignored { ignore(event) }
}

fn key_up(event: KeyboardEvent) {
  _ = @keys_down.swap_remove(event.code)
  if releases_every_key(event.key) { @keys_down = Set() }

  // Space presses a button as it's let go. The page still hears of that, since it may end a hold.
  if event.key == " " and @is_key_ignored { event.prevent_default() }
}

fn ignore(event: Event) {
  event.prevent_default()
  event.stop_immediate_propagation()
}
