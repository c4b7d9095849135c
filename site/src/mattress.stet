// The mattress in cross section: a skin that the air holds up. Distances are the picture's units,
// with x measured from the mattress's left end and heights from the floor. Forces are on the same
// scale as pressures.
import ./air { Air, ChamberIndex, chamber_count, has_same_seals, is_leaking, opening_count }

pub const width = 840.0
pub const full_height = 160.0
pub const chamber_width = width / F64(chamber_count)

// The time that one step covers. The skin is stiff, and would shake apart with much longer ones.
pub const step_seconds = 1.0 / 480.0

// The skin is a row of points that move only up and down, each in the middle of its own strip.
const points_per_chamber = 4
pub const point_count = chamber_count * points_per_chamber
pub const point_spacing = width / F64(point_count)

// A chamber at its full height has this much space, and holds this much more air than fits.
const full_space = 10_000
pub const full_pressure = 700
const full_units = chamber_count * (full_space + full_pressure)

// Pumping leaves the hose's end higher, and this is long enough for the mattress to level out.
const leveling_steps = 4 * 480

const point_mass = 0.02
const point_damping = 0.9
const full_tension = 110.0
const limp_tension = 32.0
const skin_weight = 40.0

// Years of guests have worn out the middle, so that's the first part to sag.
const wear = 240.0

pub data Point { height: F64 = full_height, speed: F64 = 0.0, load: F64 = 0.0 }

pub type Mattress {
  pub readonly air: Air,
  pub readonly points: List<Point>,

  // How much air went through each opening most recently, toward the right.
  pub readonly flows: List<Int>,
}
  claim @flows.size == opening_count and @points.size == point_count
  // The air that fits in a chamber always follows its shape.
  claim every index in 0..chamber_count { @air.chambers[index].space == space_in(@points, index) }

pub fn Mattress.new() -> Mattress {
  points = List.filled(point_count, Point {})
  var inside = Air(full_space + full_pressure)
  fit_to_shape(edit inside, points)
  Mattress { air: inside, points, flows: List.filled(opening_count, 0) }
}

pub fn point_x(index: Int) -> F64 { (F64(index) + 0.5) * point_spacing }

// These give the nearest point or chamber, if x is past an end.
pub fn point_at(x: F64) -> Int {
  (x / point_spacing).floor().to_int_clamped(0, point_count - 1)
}

pub fn chamber_at(x: F64) -> ChamberIndex { point_at(x) / points_per_chamber }

pub fn chamber_middle(index: Int) -> F64 { (F64(index) + 0.5) * chamber_width }

pub fn Mattress.height_at(self, x: F64) -> F64 {
  left = point_at(x - point_spacing / 2.0)
  right = min(left + 1, point_count - 1)
  along = ((x - point_x(left)) / point_spacing).clamp(0.0, 1.0)
  @points[left].height * (1.0 - along) + @points[right].height * along
}

// The nearest hole in the chamber at x, or in one beside it.
pub fn Mattress.hole_near(self, x: F64) -> ChamberIndex? {
  nearby = [x, x - chamber_width, x + chamber_width].map(chamber_at)
  holed = nearby.filter(index => @air.chambers[index].seal == :holed)
  holed.min_by(index => (chamber_middle(index) - x).abs())
}

// Presses on a point, for the next step only.
pub fn Mattress.bear(edit self, index: Int, force: F64) { @points[index].load += force }

pub fn Mattress.prick(edit self, chamber: ChamberIndex) -> Bool { @air.prick(chamber) }

pub fn Mattress.patch(edit self, chamber: ChamberIndex) -> Bool { @air.patch(chamber) }

pub fn Mattress.pump(edit self) { @air.pump() }

// Pumps until there's as much air as in a new mattress. The clock doesn't run, so nothing leaks.
pub fn Mattress.top_up(edit self) {
  claim is_topped_up(old @air, @air)

  while @air.inside() < full_units {
    invariant old @air.pumped <= @air.pumped
    invariant @air.pumped == old @air.pumped
      or (old @air.pumped - @air.escaped < 128_400 and @air.pumped - @air.escaped <= 131_400)

    @pump()
    @step()
  }

  for _ in 0..leveling_steps { @step() }
}

pub fn Mattress.step(edit self) {
  // No load, however heavy, makes or loses air, or opens or closes a hole.
  claim @air.pumped == old @air.pumped and @air.escaped == old @air.escaped
  claim has_same_seals(old @air, @air)
  claim every opening in 0..opening_count { Air.share(opening: opening) called }

  tension = @tension()
  for index in 0..point_count {
    @points[index].speed += @lift(index, tension) / point_mass * step_seconds
  }

  for edit point in @points { point.move() }
  fit_to_shape(edit @air, @points)
  @circulate()
}

// Air moves between the chambers here too, so that it keeps up with the leaks on a hurried night.
pub fn Mattress.pass_second(edit self) {
  // A mattress that has no holes loses no air.
  claim if old @air.chambers.all(chamber => chamber.seal != :holed) {
    @air.escaped == old @air.escaped
  }

  // A hole that's under pressure loses some, whichever chamber it's in.
  claim every chamber in 0..chamber_count { Air.leak(index: chamber) called }
  claim every chamber in old @air.chambers {
    if is_leaking(chamber) { @air.escaped > old @air.escaped }
  }

  claim @air.pumped == old @air.pumped and has_same_seals(old @air, @air)

  for chamber in 0..chamber_count {
    invariant @air.escaped >= old @air.escaped
    invariant every i in chamber..chamber_count { @air.chambers[i] == old @air.chambers[i] }

    // A hole that was under pressure at the start still was when its turn came.
    invariant every i in 0..chamber {
      if is_leaking(old @air.chambers[i]) { @air.escaped > old @air.escaped }
    }

    @air.leak(chamber)
  }

  @circulate()
}

fn Mattress.circulate(edit self) {
  // Every opening gets its turn, and its arrow is told what went through it.
  claim every opening in 0..opening_count {
    any Air.share(_, shared) returned moved { shared == opening and @flows[opening] == moved }
  }

  // Going from left to right would let air cross the bed at once, but only in that direction.
  for first in [0, 1] {
    for opening in first..opening_count by 2 { @flows[opening] = @air.share(opening) }
  }
}

// A full skin spreads a load widely. As it empties it goes slack, and folds around the load
// instead.
fn Mattress.tension(self) -> F64 {
  fullness = min(F64(@air.inside()) / F64(chamber_count * full_space), 1.0)
  max(full_tension * fullness * fullness, limp_tension)
}

// The sum of the upward forces on a point.
fn Mattress.lift(self, index: Int, tension: F64) -> F64 {
  point = @points[index]
  left = @points[max(index - 1, 0)].height
  right = @points[min(index + 1, point_count - 1)].height
  pull = tension * (left + right - 2.0 * point.height)
  pressure = F64(@air.pressure(index / points_per_chamber))
  pressure + pull - restraint(index, point.height) - point.load - point_damping * point.speed
}

// How hard the fabric holds a point down. It's slack when it's low, and stiffens as it fills.
fn restraint(index: Int, height: F64) -> F64 {
  fullness = height / full_height
  tautness = fullness * fullness * fullness * fullness
  nearness_to_middle = 1.0 - (2.0 * point_x(index) / width - 1.0).abs()

  // Wear shows most when the mattress is half full.
  give = min(3.0 * fullness * fullness, max(1.0 - tautness, 0.0))
  sag = skin_weight + wear * nearness_to_middle * give
  sag + (F64(full_pressure) - skin_weight) * tautness
}

fn Point.move(edit self) {
  @load = 0.0
  @height += @speed * step_seconds
  if @height < 0.0 {
    @height = 0.0
    @speed = 0.0
  }
}

fn fit_to_shape(edit inside: Air, points: [Point]) {
  proved require points.size == point_count

  for index in 0..chamber_count { inside.reshape(index, space_in(points, index)) }
}

fn space_in(points: [Point], chamber: ChamberIndex) -> air.Units {
  proved require points.size == point_count

  // It's 10,000 units times the chamber's mean height over its full height, to the nearest unit.
  spec skin = points[4 * chamber..4 * chamber + 4]
  spec mean_height = (skin[0].height + skin[1].height + skin[2].height + skin[3].height) / 4.0
  claim if every point in skin { 0.0 <= point.height <= 1e6 } {
    (F64(result) - 10_000.0 * mean_height / 160.0).abs() <= 0.500001
  }

  first = chamber * points_per_chamber
  var total = 0.0
  for index in first..first + points_per_chamber { total += points[index].height }
  fullness = total / F64(points_per_chamber) / full_height
  (fullness * F64(full_space)).round().to_int_clamped(low: 0)
}

// There are now 128,400 to 131,400 units inside, unless there were enough already and none were
// added. None have escaped, and the holes and patches are the same.
pub spec fn is_topped_up(before: Air, after: Air) -> Bool {
  had = before.chambers.sum(chamber => chamber.units)
  has = after.chambers.sum(chamber => chamber.units)
  has_right_amount = if had < 128_400 { 128_400 <= has <= 131_400 } else { has == had }
  has_right_amount and after.escaped == before.escaped and has_same_seals(before, after)
}
