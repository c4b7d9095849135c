// A guest who is on the mattress, or on their way down to it.
import math { pi }
import vectors { vec2 }
import ./body { Body, Vector }
import ./guest { Guest }
import ./mattress { Mattress, step_seconds }
import ./rest { Rest, Side, Stir }

pub const drop_height = 430.0

// A sleeper who is thrown goes no higher than this, and so stays in the picture.
const ceiling = 560.0

// This is enough to lift Gus, or to push him through a full mattress.
const carrying_strength = 21_000.0

// Rolling tips a sleeper by at most this many radians. Their head and feet follow only part way.
const steepest_lean = 0.6

// Anyone who is moving faster than this wakes up.
const startling_speed = 130.0

// A sleeper who is this near the floor has nothing but fabric under them.
const fabric_thickness = 1.0

const turning_seconds = 0.6
const heaving_speed = 260.0

pub type Mood = asleep | awake | startled | sore

// These parts show which side a sleeper is on, by tilting this many degrees toward it.
pub table Part | tilt: F64 {
  head         | 13.0
  feet         | 26.0
}

pub type Sleeper {
  pub readonly key guest: Guest,
  pub body: Body,
  pub readonly rest: Rest,
  pub readonly seconds_since_turn: F64 = F64.infinity(),

  // Where the person is dragging this sleeper to, if they are.
  pub carried_to: Vector? = none,

  // How far the bedding has rolled, and how far the sleeper leans inside it, in radians clockwise.
  pub readonly roll: F64 = 0.0,
  pub readonly lean: F64 = 0.0,
}
  // Every change of side since they came to bed has been counted as a turn.
  claim (@rest.side == first_side(@guest)) == (@rest.turns % 2 == 0)
  // Rolling never tips anyone by as much as 45 degrees.
  claim not (@lean.abs() >= pi / 4.0)
  // Only a turn starts a swing.
  claim if @rest.turns == 0 { @seconds_since_turn >= turning_seconds }
  claim every method {
    if @rest.turns == old @rest.turns and old @seconds_since_turn >= turning_seconds {
      @seconds_since_turn >= turning_seconds
    }
  }
  claim every method { @guest == old @guest }
  claim every method except [pass_second] { @rest == old @rest }

pub fn Sleeper.new(guest: Guest) -> Sleeper {
  body = Body {
    position: vec2(guest.spot, drop_height),
    radius: guest.radius,
    weight: guest.weight,
  }

  Sleeper { guest, body, rest: Rest(first_side(guest)) }
}

// Everyone comes to bed with their back to the middle.
fn first_side(guest: Guest) -> Side {
  if guest.spot < mattress.width / 2.0 { :left } else { :right }
}

pub fn Sleeper.touches_floor(self) -> Bool {
  claim result == (@body.position.y - @body.radius <= mattress.full_height / 160.0)

  @body.clearance() <= fabric_thickness
}

pub fn Sleeper.mood(self) -> Mood {
  if @touches_floor() { return :sore }
  if @carried_to is not none or @body.velocity.length() > startling_speed { return :startled }
  if @seconds_since_turn < 2.0 * turning_seconds { :sore } else { :asleep }
}

// This is -1 for a sleeper who faces left and 1 for one who faces right. It swings between the two
// as they turn over.
pub fn Sleeper.facing(self) -> F64 {
  // The picture turns nobody who hasn't touched the floor, however they lean or are carried.
  claim if @rest.touches == 0 { result == direction_of(first_side(@guest)) }
  claim if @seconds_since_turn >= turning_seconds { result == direction_of(@rest.side) }

  is_turning = @seconds_since_turn < turning_seconds
  swing = if is_turning { -(pi * (@seconds_since_turn / turning_seconds)).cos() } else { 1.0 }
  if @rest.side == :left { -swing } else { swing }
}

// How many degrees clockwise rolling has tipped a part, on top of the tilt that shows its side.
pub fn Sleeper.lean_of(self, part: Part) -> F64 {
  // However far they've rolled, the part stays well over on the side that they're lying on.
  spec drawn = direction_of(@rest.side) * part.tilt + result
  claim not (direction_of(@rest.side) * drawn < part.tilt / 3.0)

  @lean / steepest_lean * part.tilt / 2.0
}

pub fn Sleeper.pass_second(edit self) -> Stir? {
  claim if has_stirred(old self, self) { old @touches_floor() }
  claim identical(@body.position, old @body.position) and identical(@body.radius, old @body.radius)

  // Someone who has just heaved themselves over has to land before they can touch the floor again.
  is_lying_on_floor = @touches_floor() and @body.velocity.y < heaving_speed
  stir = @rest.pass_second(is_lying_on_floor, @guest.patience * 60)
  if stir == :turned_over {
    @seconds_since_turn = 0.0
    @body.velocity.y = heaving_speed
  }

  stir
}

pub fn Sleeper.step(edit self, edit bed: Mattress) {
  if @carried_to is some(to) {
    @body.pull_toward(vec2(to.x, min(to.y, drop_height)), carrying_strength)
  }

  @body.step(edit bed)
  x = @body.position.x.clamp(@body.radius, mattress.width - @body.radius)
  if x != @body.position.x {
    @body.position.x = x
    @body.velocity.x = 0.0
  }

  if @body.position.y > ceiling {
    @body.position.y = ceiling
    @body.velocity.y = 0.0
  }

  @seconds_since_turn += step_seconds
  rolled = @body.velocity.x * step_seconds / @body.radius
  @roll += rolled
  @lean = (@lean * (1.0 - 0.08 * step_seconds) + rolled * 0.4).clamp(-steepest_lean, steepest_lean)
}

// The sleeper has felt the floor or turned over, even if they've turned back again.
pub spec fn has_stirred(before: Sleeper, after: Sleeper) -> Bool {
  after.rest.side != before.rest.side
    or after.rest.turns != before.rest.turns
    or after.rest.touches != before.rest.touches
}

// Nothing has changed, except perhaps where the sleeper is being carried to.
pub spec fn is_undisturbed(before: Sleeper, after: Sleeper) -> Bool {
  identical(after, Sleeper { ..before, carried_to: after.carried_to })
}

spec fn direction_of(side: Side) -> F64 {
  if side == :left { -1.0 } else { 1.0 }
}
