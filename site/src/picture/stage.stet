// Where things go in the picture, which looks at the bed from its foot.
import vectors { vec2 }
import ../body { Vector }
import ../mattress

pub const width = 1200.0
pub const height = 700.0

// The mattress's left end and the floor, where they're cut away.
pub const bed_left = (width - mattress.width) / 2.0
pub const floor = 640.0

// The far end of the bed shrinks toward this point.
const vanishing = Spot { x: width / 2.0, y: -260.0 }

pub data Spot { x: F64, y: F64 }

pub fn Spot.pair(self) -> Text { "{@x.to_fixed(1)} {@y.to_fixed(1)}" }

pub fn Spot.mix(self, other: Spot, along: F64) -> Spot {
  Spot { x: @x + (other.x - @x) * along, y: @y + (other.y - @y) * along }
}

// Depth runs from 0 at the cut to 1 at the head of the bed.
pub fn scale_at(depth: F64) -> F64 { 1.0 - 0.25 * depth }

pub fn place(x: F64, above_floor: F64, depth: F64 = 0.0) -> Spot {
  vanishing.mix(Spot { x: bed_left + x, y: floor - above_floor }, scale_at(depth))
}

// Where a pointer is, from the mattress's left end and the floor. The picture may be any size.
pub fn locate(event: PointerEvent) -> Vector {
  scale = width / event.width
  vec2(event.x * scale - bed_left, floor - event.y * scale)
}

// The part of a path that follows these spots with its corners rounded. It needs an M or an L
// first.
pub fn curve(spots: [Spot]) -> Text {
  require spots.size >= 2

  var path = spots[0].pair()
  for i in 1..spots.size - 1 {
    path.add(" Q {spots[i].pair()} {spots[i].mix(spots[i + 1], 0.5).pair()}")
  }

  "{path} L {spots[spots.size - 1].pair()}"
}

expect place(0.0, 130.0).pair() == "180.0 510.0"
expect place(0.0, 0.0, depth: 1.0).pair() == "285.0 415.0"
