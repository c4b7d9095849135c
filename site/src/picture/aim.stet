// Which chamber is outlined, and the outline itself. The pointer and the keys can each aim at a
// chamber, and the outline follows whichever was used last.
import browser
import ../air { ChamberIndex }
import ../guest { Guest }
import ../mattress { Mattress }
import ../play { Tool }
import ../presses
import ./punctures { Patch, top_of }
import ./shapes
import ./targets

// The keys are `away` unless the mattress has the focus. Then they're `leading` from when they're
// used until the pointer moves, and `following` after that.
type Keys = away | leading | following

var keys = Keys.away

// Where the keys last left the tool.
var picked: ChamberIndex = 5

// A hand that's over a sleeper, or carrying one, has no chamber.
live is_on_sleeper = play.tool == :hand
  and (targets.hovered?.thing is some(:sleeper(_))
    or Guest.all.any(guest => play.tonight.is_carried(guest)))

// The chamber that the pointer is aiming at. It aims at none while the keys lead.
pub live by_pointer = if @keys == :leading or @is_on_sleeper {
  none
} else {
  targets.hovered?.tool_chamber()
}

// The chamber that Space would land on. The keys go on from where the pointer took the tool.
pub live by_keys = @by_pointer else @picked

// The chamber that's outlined, and that the caption reads. There's none while presses are ignored.
pub live outlined = if presses.pause.running {
  none
} else if @by_pointer is none and can_outline_picked() {
  some(@picked)
} else {
  @by_pointer
}

fn can_outline_picked() -> Bool {
  if @keys == :away { return false }

  // The pointer was used last, and it's about to pick someone up or is carrying them.
  if @keys == :following and @is_on_sleeper { return false }

  // An outline under the pointer is a promise that a click would go there.
  not (targets.hovered is some(target) and target.would_miss(@picked))
}

pub fn focus() { @keys = :leading }

pub fn blur() { @keys = :away }

pub fn pick(chamber: ChamberIndex) {
  @picked = chamber
  @keys = :leading
}

task give_lead_to_pointer {
  window.on_pointermove(_ => if @keys == :leading { @keys = :following })
  await until false
}

// Outlines the chamber that a tool would be used on, and holds the tool over it.
pub view Aim(bed: Mattress, chamber: ChamberIndex, tool: Tool) {
  <path
    id="aim"
    d={shapes.cut_face(bed, chamber)}
    fill="#ffffff20"
    stroke="#ffe08a"
    stroke-width="5"
  />
  <g transform="translate({top_of(bed, chamber).pair()})">
    match tool {
      :hand => {}
      :pin => {
        <path d="M 2 -10 L 20 -74 L 25 -72 Z" fill="#eef1fb" stroke="#eef1fb"/>
        <circle cx="24" cy="-80" r="12" fill="#ff5d6c"/>
        <circle cx="20" cy="-84" r="3.5" fill="#ffd3d6"/>
      }
      :patch => <g transform="translate(0 -30)" opacity="0.75"><Patch/></g>
    }
  </g>
}
