// A round, heavy thing on the mattress: a sleeper seen end on, or a fist. Here y is the height of
// its center above the floor.
import vectors { Vec2, vec2 }
import ./mattress { Mattress, point_at, point_x, step_seconds }

const gravity = 1500.0
const air_drag = 0.5
const skin_stiffness = 120.0
const bedding_stiffness = 260.0
const bedding_damping = 10.0

// This much of the weight on the fabric resists rolling, so a body stays put on a firm bed.
const rolling_friction = 0.035

pub type Vector = Vec2<F64>

pub data Body { position: Vector, velocity: Vector = vec2(0.0, 0.0), radius: F64, weight: F64 }

pub fn Body.clearance(self) -> F64 { @position.y - @radius }

fn Body.mass(self) -> F64 { @weight / gravity }

pub fn Body.push(edit self, force: Vector) { @velocity += force * (step_seconds / @mass()) }

// Draws the body toward a place, as an arm of the given strength would.
pub fn Body.pull_toward(edit self, target: Vector, strength: F64) {
  wanted = ((target - @position) * 500.0 - @velocity * 42.0) * @mass() + vec2(0.0, @weight)
  @push(wanted.map(part => part.clamp(-strength, strength)))
}

// The force with which another body shoves this one aside.
pub fn Body.shove_from(self, other: Body) -> Vector {
  apart = @position - other.position
  overlap = @radius + other.radius - apart.length()
  if overlap <= 0.0 { return vec2(0.0, 0.0) }

  // The small offset stops one body from balancing exactly on top of another.
  away = (apart + vec2(0.5, 0.0)).normalize() else vec2(0.0, 1.0)
  closing_speed = (other.velocity - @velocity).dot(away)
  away * max(bedding_stiffness * overlap + bedding_damping * closing_speed, 0.0)
}

pub fn Body.step(edit self, edit bed: Mattress) {
  support = @sink_into(edit bed)
  @push(support - vec2(0.0, @weight) - @velocity * (air_drag * @mass()))
  braking = rolling_friction * support.y / @mass() * step_seconds
  @velocity.x -= @velocity.x.clamp(-braking, braking)
  @position += @velocity * step_seconds
  @stay_above_floor()
}

// Presses on the points of skin under the body, and returns how they press back.
fn Body.sink_into(self, edit bed: Mattress) -> Vector {
  var support = vec2(0.0, 0.0)
  reach = @radius * 1.6
  for index in point_at(@position.x - reach)..=point_at(@position.x + reach) {
    // The underside is a bowl that flares out from the circle, so the skin can't get over the top.
    out = (point_x(index) - @position.x) / @radius
    underside = @clearance() + @radius * out * out * (0.5 + 0.3 * out * out)
    slope = out * (1.0 + 1.2 * out * out)
    force = skin_stiffness * max(bed.points[index].height - underside, 0.0)
    bed.bear(index, force)
    support += vec2(-force * slope, force)
  }

  support
}

fn Body.stay_above_floor(edit self) {
  if @position.y < @radius {
    @position.y = @radius
    @velocity.y = 0.0
  }
}
