// The chamber that the tool is over. It's worked out afresh from where the pointer and the keys
// are, since the page, the sleepers, the tool and the mattress can all change under a pointer
// that's at rest.
import browser
import ../air { ChamberIndex }
import ../body { Vector }
import ../guest { Guest }
import ../mattress { chamber_at, chamber_middle }
import ../play
import ../presses
import ./stage { x_on_mattress }

// What takes a press in place of the mattress.
pub type Thing = sleeper(Guest) | pump | clock | basket

pub data Target { at: Vector, thing: Thing? }

// Where the pointer is in the window, and what's there if that's in the picture.
var in_window: (F64, F64)? = none
var hover: Target? = none

var picked: ChamberIndex = 5
var has_focus = false

// Whether the keys have been used on the mattress since the pointer moved.
var are_keys_leading = false

// A hand that's over a sleeper, or carrying one, has no chamber.
live is_on_sleeper = play.tool == :hand
  and (@hover?.thing is some(:sleeper(_)) or Guest.all.any(guest => play.tonight.is_carried(guest)))

pub live pointed = if @are_keys_leading or @is_on_sleeper { none } else { chamber_under(@hover) }

// The keys go on from wherever the pointer has taken the tool.
pub live for_keys = @pointed else @picked

pub live shown = if presses.pause.running or (@is_on_sleeper and not @are_keys_leading) {
  none
} else if @has_focus and not would_miss(@hover, @for_keys) {
  some(@for_keys)
} else {
  @pointed
}

// A chamber is narrow on a phone, so a patch that just misses a hole goes on it.
pub fn target_x(at: Vector) -> F64? {
  x = try x_on_mattress(play.tonight.bed, at)
  if play.tool == :patch and play.tonight.bed.hole_near(x) is some(hole) {
    chamber_middle(hole)
  } else {
    x
  }
}

fn chamber_under(target: Target?) -> ChamberIndex? {
  Target { at, thing } = try target
  if thing is none { target_x(at).map(chamber_at) } else { none }
}

// Whether the pointer is on this chamber, though a click there would go to something else.
fn would_miss(pointer: Target?, chamber: ChamberIndex) -> Bool {
  target = pointer else return false
  x_on_mattress(play.tonight.bed, target.at).map(chamber_at) == chamber
    and chamber_under(target) != chamber
}

// A mouse that hasn't moved presses just what the outline was drawn from, even if a frame is due.
pub fn target_of(event: PointerEvent) -> Target {
  if not event.touch and @in_window == (event.client_x, event.client_y) and @hover is some(target) {
    return target
  }

  element = browser.event_of(event.handle)?.target_element
  Target { at: stage.locate(event.x, event.y, event.width), thing: thing_of(element) }
}

fn thing_of(element: browser.Element?) -> Thing? {
  id = try element?.closest("#pump, #clock, #basket, .sleeper")?.id
  match id {
    "pump" => :pump
    "clock" => :clock
    "basket" => :basket
    else => :sleeper(try Guest.from_name(id))
  }
}

// The pointer is followed outside the picture too, since that can be scrolled under it.
task follow_pointer {
  window.on_pointerover(event => point_at(event))
  window.on_pointermove(event => {
    @are_keys_leading = false
    point_at(event)
  })

  window.on_pointerout(event => if event.related_target is none { point_away() })
  await until false
}

task look_after_each_draw {
  run while @in_window is not none
  restart on play.tool

  window.on_scroll(_ => look())
  loop {
    await next_draw()
    look()
    _ = await Window.next_frame()
  }
}

fn point_at(event: browser.PointerEvent) {
  @in_window = (event.client_x, event.client_y)
  look()
}

fn point_away() {
  @in_window = none
  look()
}

fn look() { @hover = target_under_pointer() }

fn target_under_pointer() -> Target? {
  (x, y) = try @in_window
  element = try document.element_from_point(x, y)
  picture = (try element.closest("#scene")).get_bounding_client_rect()
  Target { at: stage.locate(x - picture.x, y - picture.y, picture.width), thing: thing_of(element) }
}

pub fn pick(chamber: ChamberIndex) {
  @picked = chamber
  @are_keys_leading = true
}

pub fn focus() {
  @has_focus = true
  @are_keys_leading = true
}

pub fn blur() {
  @has_focus = false
  @are_keys_leading = false
}
