// The chamber that the tool is over. It's worked out afresh from where the pointer and the keys
// are, since the tool, the holes and the mattress can all change under a pointer that's at rest.
import ../air { ChamberIndex }
import ../body { Vector }
import ../mattress { chamber_at, chamber_middle }
import ../play
import ./stage { x_on_mattress }

data Hover { at: Vector, is_on_sleeper: Bool }

// Where the pointer is, unless the keys have been used since it moved.
var hover: Hover? = none

var picked: ChamberIndex = 5
var has_focus = false

pub live pointed = chamber_under(@hover)

// The keys go on from wherever the pointer has taken the tool.
pub live for_keys = @pointed else @picked
pub live shown = if @has_focus { some(@for_keys) } else { @pointed }

// A chamber is narrow on a phone, so a patch that just misses a hole goes on it.
pub fn target_x(at: Vector) -> F64? {
  x = try x_on_mattress(play.tonight.bed, at)
  if play.tool == :patch and play.tonight.bed.hole_near(x) is some(hole) {
    chamber_middle(hole)
  } else {
    x
  }
}

fn chamber_under(pointer: Hover?) -> ChamberIndex? {
  Hover { at, is_on_sleeper } = try pointer
  if is_on_sleeper and play.tool == :hand { none } else { target_x(at).map(chamber_at) }
}

pub fn point_at(at: Vector, is_on_sleeper: Bool) { @hover = Hover { at, is_on_sleeper } }

pub fn point_away() { @hover = none }

pub fn pick(chamber: ChamberIndex) {
  @picked = chamber
  @hover = none
}

pub fn focus() {
  @has_focus = true
  @hover = none
}

pub fn blur() { @has_focus = false }
