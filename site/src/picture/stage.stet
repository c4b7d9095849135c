// Where things go in the picture, which looks at the bed from its foot.
import vectors { vec2 }
import ../body { Vector }
import ../mattress { Mattress }

pub const width = 1200.0
pub const height = 700.0

// The mattress's left end and the floor, where they're cut away.
pub const bed_left = (width - mattress.width) / 2.0
pub const floor = 640.0

// The far end of the bed shrinks toward this point.
const vanishing = Spot { x: width / 2.0, y: -260.0 }

pub data Spot { x: F64, y: F64 }

pub fn Spot.pair(self) -> Text { "{@x.to_fixed(1)} {@y.to_fixed(1)}" }

pub fn Spot.mix(self, other: Spot, along: F64) -> Spot {
  Spot { x: @x + (other.x - @x) * along, y: @y + (other.y - @y) * along }
}

// Depth runs from 0 at the cut to 1 at the head of the bed.
pub fn scale_at(depth: F64) -> F64 { 1.0 - 0.25 * depth }

pub fn place(x: F64, above_floor: F64, depth: F64 = 0.0) -> Spot {
  vanishing.mix(Spot { x: bed_left + x, y: floor - above_floor }, scale_at(depth))
}

// Where a pointer is, from the mattress's left end and the floor. It's given in pixels from the
// corner of the picture, which may be any size.
pub fn locate(x: F64, y: F64, pixels_wide: F64) -> Vector {
  scale = width / pixels_wide
  vec2(x * scale - bed_left, floor - y * scale)
}

// Follows the line of sight through a place in the picture, and returns how far along the mattress
// it lands. A near miss counts, since a flat mattress is a thin thing to hit.
pub fn x_on_mattress(bed: Mattress, at: Vector) -> F64? {
  seen = place(at.x, at.y)
  for step in 0..=20 {
    spot = vanishing.mix(seen, 1.0 / scale_at(F64(step) / 20.0))
    (x, above_floor) = (spot.x - bed_left, floor - spot.y)
    if -25.0 <= x <= mattress.width + 25.0 and -25.0 <= above_floor <= bed.height_at(x) + 5.0 {
      return x
    }
  }

  none
}

// The part of a path that follows these spots with its corners rounded. It needs an M or an L
// first.
pub fn curve(spots: [Spot]) -> Text {
  require spots.size >= 2

  var path = spots[0].pair()
  for i in 1..spots.size - 1 {
    path.add(" Q {spots[i].pair()} {spots[i].mix(spots[i + 1], 0.5).pair()}")
  }

  "{path} L {spots[spots.size - 1].pair()}"
}

expect place(0.0, 130.0).pair() == "180.0 510.0"
expect place(0.0, 0.0, depth: 1.0).pair() == "285.0 415.0"

test "the far end of a rib belongs to the same chamber as its near end" {
  // The middle of chamber 1 is 105 from the left end, but nine tenths of the way back it's seen
  // at 176.
  expect x_on_mattress(Mattress(), vec2(176.0, 303.0)).map(mattress.chamber_at) == 1
  expect x_on_mattress(Mattress(), vec2(176.0, 60.0)).map(mattress.chamber_at) == 2
  expect x_on_mattress(Mattress(), vec2(176.0, 400.0)) is none
}
