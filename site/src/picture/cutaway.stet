// The mattress, cut across so that its chambers show.
import colors { rgb }
import ../air { ChamberIndex, chamber_count, opening_count }
import ../mattress { Mattress, chamber_middle }
import ./paint { blend }
import ./shapes
import ./stage { place }

// A chamber is a cold violet when it's limp, and gold when it's as hard as the pump can make it.
const pressure_colors = [rgb(40, 38, 88), rgb(160, 62, 120), rgb(240, 120, 84), rgb(255, 208, 104)]

pub view MattressTop(bed: Mattress) {
  <path d="M 150 648 L 268 412 H 932 L 1050 648 Q 600 668 150 648" fill="#0d0a1f" opacity="0.4"/>
  for chamber in 0..chamber_count {
    lightness = 37.0 + (shapes.slope(bed, chamber) * 11.0).clamp(-12.0, 9.0)
    <path
      d={shapes.rib(bed, chamber)}
      fill="hsl(203 52% {lightness.round()}%)"
      stroke="#16395a"
      stroke-width="2"
    />
    <path d={shapes.sheen(bed, chamber)} fill="#bfe6ff" opacity="0.11"/>
  }
}

pub view Cutaway(bed: Mattress, seconds: F64) {
  for chamber in 0..chamber_count { <Chamber bed={bed} index={chamber} seconds={seconds}/> }
  for opening in 0..opening_count { <Opening bed={bed} index={opening}/> }
}

// These are on the floor in front of the cut, where nobody can lie on them.
pub view ChamberNumbers() {
  <g class="chamber-numbers">
    for chamber in 0..chamber_count {
      <text x={place(chamber_middle(chamber), 0.0).x} y={stage.floor + 10.0} dy="0.75em">
        {chamber + 1}
      </text>
    }
  </g>
}

view Chamber(bed: Mattress, index: ChamberIndex, seconds: F64) {
  <g id="chamber-{index}">
    <path
      class="face"
      d={shapes.cut_face(bed, index)}
      fill={blend(pressure_colors, F64(bed.air.pressure(index)) / F64(air.pump_pressure))}
      stroke="#d5ecf7"
      stroke-width="4"
    />
    <path class="dots" d={shapes.dots(bed, index, seconds)} stroke="#fff8e4b0" stroke-width="4.5"/>
  </g>
}

// The narrow gap in a wall, with an arrow while air is going through it.
view Opening(bed: Mattress, index: Int) {
  height = shapes.wall_height(bed, index + 1)
  spot = place(shapes.wall_x(index + 1), height * 0.48)
  flow = F64(bed.flows[index])

  <g id="opening-{index}" transform="translate({spot.pair()}) scale({min(height / 50.0, 1.0)})">
    <ellipse rx="5.5" ry="11" fill="#2a2148" stroke="#d5ecf7" stroke-width="3"/>
    if flow != 0.0 {
      size = min(0.6 + flow.abs().sqrt() / 9.0, 1.5)
      <path
        class={if flow > 0.0 { "rightward" } else { "leftward" }}
        transform="scale({size.copysign(flow).to_fixed(2)} {size.to_fixed(2)})"
        d="M -17 -3 H 5 V -9 L 19 0 L 5 9 V 3 H -17 Z"
        fill="#fffdf4"
        stroke="#2a2148"
        stroke-width="1.5"
        opacity={min((flow.abs() - 1.0) / 4.0, 1.0)}
      />
    }
  </g>
}
