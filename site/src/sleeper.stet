// A guest who is on the mattress, or on their way down to it.
import vectors { vec2 }
import ./body { Body, Vector }
import ./guest { Guest }
import ./mattress { Mattress, step_seconds }
import ./rest { Rest }

const drop_height = 400.0

// This is enough to lift Gus, or to push him through a full mattress.
const carrying_strength = 16_000.0

// Rolling tips a sleeper by at most this many radians, so it's never mistaken for turning over.
const steepest_lean = 0.6

// Anyone who is moving faster than this wakes up.
const startling_speed = 130.0

pub type Mood = asleep | startled | sore

pub data Sleeper {
  key guest: Guest,
  body: Body,
  rest: Rest,

  // Where the person is dragging this sleeper to, if they are.
  carried_to: Vector? = none,

  // How far the bedding has rolled, and how far the sleeper leans inside it, in radians clockwise.
  roll: F64 = 0.0,
  lean: F64 = 0.0,
}

pub fn Sleeper.new(guest: Guest) -> Sleeper {
  body = Body {
    position: vec2(guest.spot, drop_height),
    radius: guest.radius,
    weight: guest.weight,
  }

  Sleeper {
    guest,
    body,
    rest: Rest(if guest.spot < mattress.width / 2.0 { :left } else { :right }),
  }
}

pub fn Sleeper.mood(self) -> Mood {
  if @carried_to is not none or @body.velocity.length() > startling_speed {
    :startled
  } else {
    :asleep
  }
}

// This is -1 for a sleeper who faces left, and 1 for one who faces right.
pub fn Sleeper.facing(self) -> F64 {
  if @rest.side == :left { -1.0 } else { 1.0 }
}

pub fn Sleeper.step(edit self, edit bed: Mattress) {
  if @carried_to is some(to) {
    @body.pull_toward(vec2(to.x, min(to.y, drop_height)), carrying_strength)
  }

  @body.step(edit bed)
  rolled = @body.velocity.x * step_seconds / @body.radius
  @roll += rolled
  @lean = (@lean * (1.0 - 0.08 * step_seconds) + rolled * 0.4).clamp(-steepest_lean, steepest_lean)
}
