import ../mattress { Mattress }
import ../pump { Pump }
import ./shapes
import ./stage { place }

pub view HandPump(pump: Pump, bed: Mattress) {
  valve = place(0.0, shapes.wall_height(bed, 0) * 0.4)
  hose = "M 84 640 C 136 676 116 {valve.y.to_fixed(1)} {valve.pair()}"

  // This makes all of the space around the pump easy to press.
  <rect x="14" y="436" width="120" height="236" fill="transparent"/>
  <ellipse cx="70" cy="662" rx="58" ry="9" fill="#0d0a1f" opacity="0.4"/>
  <path
    d={hose}
    fill="none"
    stroke="#8d93b8"
    stroke-width={if pump.is_blowing() { 16 } else { 12 }}
  />
  <path
    d={hose}
    fill="none"
    stroke="#5b608a"
    stroke-width="12"
    stroke-dasharray="2 6"
    stroke-linecap="butt"
  />
  <g class="handle" transform="translate(0 {(pump.plunge() * 58.0).to_fixed(1)})">
    <path d="M 70 462 v 90" stroke="#cfd4e8" stroke-width="8"/>
    <path d="M 34 460 h 72" stroke="#1b1936" stroke-width="20"/>
    <path d="M 34 460 h 72" stroke="#cfd4e8" stroke-width="14"/>
  </g>
  <rect x="47" y="538" width="46" height="116" rx="5" fill="#e2574c"/>
  <path d="M 54 556 v 82" stroke="#ff9b84" stroke-width="4"/>
  <text
    transform="translate(80 597) rotate(-90)"
    text-anchor="middle"
    font-size="20"
    font-weight="bold"
    fill="#fff3e0"
  >
    "PUMP"
  </text>
  <path d="M 50 538 h 40 M 28 655 h 84" stroke="#23213f" stroke-width="14"/>
}
