// Holes and patches, which sit on top of their chambers just behind the cut.
import ../air { chamber_count }
import ../mattress { Mattress, chamber_middle }
import ../night { Night }
import ../sleeper { Sleeper }
import ./figures { Face, face_of }
import ./shapes
import ./stage { Spot, place }

// A jet is a spray with a word above it.
const spray_height = 84.0
const word_height = 30.0
const jet_half_width = 26.0

pub fn top_of(bed: Mattress, chamber: Int) -> Spot {
  x = chamber_middle(chamber)
  place(x, bed.height_at(x), depth: 0.11)
}

fn onto_top(bed: Mattress, chamber: Int) -> Text {
  tilt = -shapes.slope(bed, chamber).atan().to_degrees()
  "translate({top_of(bed, chamber).pair()}) skewY({tilt.to_fixed(1)})"
}

pub view Punctures(bed: Mattress) {
  for chamber in 0..chamber_count {
    match bed.air.chambers[chamber].seal {
      :whole => {}
      :holed => <g id="hole-{chamber}" class="hole" transform={onto_top(bed, chamber)}><Hole/></g>
      :patched => <g id="patch-{chamber}" transform={onto_top(bed, chamber)}><Patch/></g>
    }
  }
}

view Hole() {
  <path
    d="M -12 0 l 7 -2 l 1 -6 l 5 4 l 8 -2 l -2 5 l 6 4 l -9 1 l -4 4 l -3 -5 Z"
    fill="#0d0a1f"
    stroke="#d5ecf7"
    stroke-width="2"
  />
}

pub view Patch() {
  for angle in [-24, 24] {
    <rect
      x="-26"
      y="-7"
      width="52"
      height="14"
      rx="4"
      fill="#ffe08a"
      stroke="#a9782f"
      stroke-width="1.5"
      transform="rotate({angle})"
    />
  }
}

// A straining patch is drawn again in front of the sleepers, since one of them may be lying on it.
pub view Strains(tonight: Night) {
  for chamber in 0..chamber_count {
    if not tonight.is_straining(chamber) { continue }
    <g id="strain-{chamber}" class="strain" transform={onto_top(tonight.bed, chamber)}>
      <g>
        <Patch/>
        <path d="M -30 -17 l -9 -8 M -35 0 h -12 M 30 -17 l 9 -8 M 35 0 h 12 M 0 -15 v -12"/>
      </g>
    </g>
  }
}

// The jets are drawn in front of the sleepers, so a hole can be found even if someone lies on it.
pub view Jets(bed: Mattress, sleepers: [Sleeper]) {
  for chamber in 0..chamber_count {
    pressure = bed.air.pressure(chamber)
    if bed.air.chambers[chamber].seal != :holed or pressure == 0 { continue }
    (hole, size) = (top_of(bed, chamber), 0.4 + F64(pressure).sqrt() / 40.0)
    drop = drop_below_faces(hole, size, sleepers.map(face_of))
    <g class="jet" transform="translate({hole.pair()}) scale({size.to_fixed(2)})">
      if drop < spray_height {
        <path
          d="M 0 -4 V -84 M -3 -4 Q -6 -44 -24 -70 M 3 -4 Q 6 -44 24 -70"
          transform="scale(1 {(1.0 - drop / spray_height).to_fixed(2)})"
        />
      }
      <text y={(drop - 94.0).to_fixed(1)}>"psss"</text>
    </g>
  }
}

// How far a jet's word has to come down, pushing its spray before it, for neither to be on a face.
// That's in the jet's own units, which `size` scales.
fn drop_below_faces(hole: Spot, size: F64, faces: [Face]) -> F64 {
  free_top = hole.y - (spray_height + word_height) * size
  var top = free_top
  for face in faces.sorted_by(face => face.center.y - face.radius) {
    bottom = max(hole.y, top + word_height * size)
    is_in_line = (face.center.x - hole.x).abs() < face.radius + jet_half_width * size
    if is_in_line and face.center.y - face.radius < bottom {
      top = max(top, face.center.y + face.radius)
    }
  }

  (top - free_top) / size
}
