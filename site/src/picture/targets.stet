// What gets a click in the picture: a sleeper, the pump, the clock, the basket, or a chamber.
// What's under the pointer is looked up afresh after each draw, since the page, the sleepers, the
// tool and the mattress can all change under a pointer that's at rest.
import browser
import ../air { ChamberIndex }
import ../body { Vector }
import ../guest { Guest }
import ../mattress { chamber_at, chamber_middle }
import ../play
import ./stage { x_on_mattress }

// What takes a click in place of the mattress.
pub type Thing = sleeper(Guest) | pump | clock | basket

// A place in the picture, and the thing that's there, if there is one.
pub data Target { at: Vector, thing: Thing? }

// Where the pointer is in the window, and its target if that's in the picture.
var in_window: (F64, F64)? = none
pub var hovered: Target? = none

// The place is in pixels from the corner of a picture that's this wide.
fn Target.new(x: F64, y: F64, width: F64, element: browser.Element?) -> Target {
  Target { at: stage.locate(x, y, width), thing: thing_of(element) }
}

// These go by the ids and the class that scene.stet gives to the things in the picture.
fn thing_of(element: browser.Element?) -> Thing? {
  id = try element?.closest("#pump, #clock, #basket, .sleeper")?.id
  match id {
    "pump" => :pump
    "clock" => :clock
    "basket" => :basket
    else => :sleeper(try Guest.from_name(id))
  }
}

// How far along the mattress a click here would use the tool, if it would. A chamber is narrow on a
// phone, so a patch that just misses a hole goes on it.
pub fn Target.tool_x(self) -> F64? {
  if @thing is not none { return none }
  x = try x_on_mattress(play.tonight.bed, @at)
  if play.tool == :patch and play.tonight.bed.hole_near(x) is some(hole) {
    chamber_middle(hole)
  } else {
    x
  }
}

pub fn Target.tool_chamber(self) -> ChamberIndex? { @tool_x().map(chamber_at) }

// Whether this place is on the chamber, though a click here would go to something else.
pub fn Target.would_miss(self, chamber: ChamberIndex) -> Bool {
  x_on_mattress(play.tonight.bed, @at).map(chamber_at) == chamber and @tool_chamber() != chamber
}

// A mouse that hasn't moved presses just what the outline was drawn from, even if a frame is due.
pub fn pressed_by(event: PointerEvent) -> Target {
  is_resting = not event.touch and @in_window == (event.client_x, event.client_y)
  if is_resting and @hovered is some(target) { return target }
  Target(event.x, event.y, event.width, browser.event_of(event.handle)?.target_element)
}

// The pointer is followed outside the picture too, since that can be scrolled under it.
task follow_pointer {
  window.on_pointerover(event => point_at(event))
  window.on_pointermove(event => point_at(event))
  window.on_pointerout(event => if event.related_target is none { point_away() })
  await until false
}

task look_after_each_draw {
  run while @in_window is not none
  restart on play.tool

  window.on_scroll(_ => look())
  loop {
    await next_draw()
    look()
    _ = await Window.next_frame()
  }
}

fn point_at(event: browser.PointerEvent) {
  @in_window = (event.client_x, event.client_y)
  look()
}

fn point_away() {
  @in_window = none
  look()
}

fn look() { @hovered = target_under_pointer() }

fn target_under_pointer() -> Target? {
  (x, y) = try @in_window
  element = try document.element_from_point(x, y)
  picture = (try element.closest("#scene")).get_bounding_client_rect()
  Target(x - picture.x, y - picture.y, picture.width, element)
}
