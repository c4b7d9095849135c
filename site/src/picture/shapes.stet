// The outlines of the mattress's parts, as SVG paths.
import ../air { ChamberIndex, chamber_count }
import ../mattress { Mattress, chamber_width }
import ./stage { Spot, curve, place }

pub const units_per_dot = 500

// A chamber's top is drawn through these places. Each is a fraction of the way across it, and how
// much a seam's pucker pulls it down there.
const crown_profile = [(0.0, 1.0), (0.14, 0.2), (0.38, -0.1), (0.62, -0.1), (0.86, 0.2), (1.0, 1.0)]

// Wall n is on the left of chamber n.
pub fn wall_x(wall: Int) -> F64 { F64(wall) * chamber_width }

pub fn wall_height(bed: Mattress, wall: Int) -> F64 { puckered(bed, wall_x(wall), 1.0) }

fn puckered(bed: Mattress, x: F64, pull: F64) -> F64 {
  height = bed.height_at(x)
  height - pull * min(height * 0.11, 16.0)
}

fn crown(bed: Mattress, chamber: Int, depth: F64) -> List<Spot> {
  crown_profile.map(((across, pull)) => {
    x = wall_x(chamber) + across * chamber_width
    place(x, puckered(bed, x, pull), depth: depth)
  })
}

// A wall is straight when it's taut. As it sinks, an inner one crumples and an end one bellies out.
fn wall_spots(bed: Mattress, wall: Int) -> List<Spot> {
  height = wall_height(bed, wall)
  slack = max(1.0 - height / (0.85 * mattress.full_height), 0.0)
  fold = min(slack * 34.0, height * 0.6)
  belly = min(20.0 + slack * 22.0, 6.0 + height)
  (low, high) = if wall == 0 {
    (-belly, -belly)
  } else if wall == chamber_count {
    (belly, belly)
  } else {
    (-fold, fold)
  }

  x = wall_x(wall)
  [place(x, 0.0), place(x + low, height * 0.12), place(x + high, height * 0.84), place(x, height)]
}

// The open end of a chamber, where it has been cut.
pub fn cut_face(bed: Mattress, chamber: Int) -> Text {
  left = curve(wall_spots(bed, chamber))
  right = curve(wall_spots(bed, chamber + 1).reversed())
  "M {left} L {curve(crown(bed, chamber, 0.0))} L {right} Z"
}

// The top of a chamber, running back to the head of the bed.
pub fn rib(bed: Mattress, chamber: Int) -> Text {
  "M {curve(crown(bed, chamber, 0.0))} L {curve(crown(bed, chamber, 1.0).reversed())} Z"
}

// The narrow part of a rib that catches the light.
pub fn sheen(bed: Mattress, chamber: Int) -> Text {
  (near, far) = (crown(bed, chamber, 0.0), crown(bed, chamber, 0.98))
  "M {curve(near[1..4])} L {curve(far[1..4].reversed())} Z"
}

// How steeply a chamber's top climbs toward the right.
pub fn slope(bed: Mattress, chamber: Int) -> F64 {
  (wall_height(bed, chamber + 1) - wall_height(bed, chamber)) / chamber_width
}

// The air in a chamber, as dots that drift about and crowd together when it's squeezed.
pub fn dots(bed: Mattress, chamber: ChamberIndex, seconds: F64) -> Text {
  var path = ""
  for dot in 0..bed.air.chambers[chamber].units / units_per_dot {
    // Multiples of these two numbers scatter evenly, however many of them are taken.
    seed = F64(dot + chamber * 31)
    across = 0.17 + 0.66 * (seed * 0.7549).floor_mod(1.0) + 0.05 * (seconds * 1.3 + seed).sin()
    up = 0.1 + 0.74 * (seed * 0.5698).floor_mod(1.0) + 0.035 * (seconds + seed * 2.0).cos()
    x = wall_x(chamber) + across * chamber_width
    path.add("M {place(x, up * bed.height_at(x)).pair()} h 0.1 ")
  }

  path
}
