// The fist that comes down to press on the mattress.
import vectors { vec2 }
import ./body { Body }
import ./mattress { Mattress, chamber_at, chamber_middle, step_seconds }

const radius = 84.0
const strength = 18_000.0

// The fist is wider than two chambers. If it pressed further than this from a chamber's middle, the
// next one could go lower.
const widest_miss = 20.0

// Even the quickest click presses for this long, so that there's something to see.
const shortest_press_seconds = 0.4

// By this height, a hand that's been let go has left the picture.
const out_of_sight = 720.0

pub type Hand { pub readonly body: Body, target_x: F64, is_held: Bool = true, seconds: F64 = 0.0 }

pub fn Hand.new(x: F64, bed: Mattress) -> Hand {
  position = vec2(aim_for(x), bed.height_at(x) + radius + 30.0)
  Hand { body: Body { position, radius, weight: 2400.0 }, target_x: x }
}

pub fn Hand.slide(edit self, distance: F64) {
  if @is_held { @target_x += distance }
}

pub fn Hand.let_go(edit self) { @is_held = false }

pub fn Hand.has_left(self) -> Bool { @body.position.y > out_of_sight }

pub fn Hand.step(edit self, edit bed: Mattress) {
  @seconds += step_seconds
  is_pressing = @is_held or @seconds < shortest_press_seconds
  @body.pull_toward(
    vec2(aim_for(@target_x), if is_pressing { radius } else { out_of_sight + 50.0 }),
    strength,
  )
  @body.step(edit bed)
}

// Where the fist goes, to press the chamber that's nearest to x.
fn aim_for(x: F64) -> F64 {
  middle = chamber_middle(chamber_at(x))
  x.clamp(middle - widest_miss, middle + widest_miss)
}
