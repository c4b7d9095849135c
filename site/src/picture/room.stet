// The spare room, with the things that get left in one.
import colors { rgb }
import ./paint { blend }

const wall_colors = [rgb(39, 38, 79), rgb(74, 56, 104), rgb(136, 106, 138)]
const floor_colors = [rgb(74, 51, 69), rgb(116, 78, 72)]

pub view Room(daylight: F64) {
  <defs>
    <pattern id="wallpaper" width="64" height="72" patternUnits="userSpaceOnUse">
      <rect width="30" height="72" fill="#fff" opacity="0.025"/>
      <path d="M 47 12 l 4 6 l -4 6 l -4 -6 Z M 15 48 l 4 6 l -4 6 l -4 -6 Z" fill="#ffffff12"/>
    </pattern>
    <radialGradient id="lamplight">
      <stop offset="0" stop-color="#ffc877" stop-opacity="0.5"/>
      <stop offset="0.4" stop-color="#ff9f68" stop-opacity="0.14"/>
      <stop offset="1" stop-color="#ff9f68" stop-opacity="0"/>
    </radialGradient>
  </defs>
  <rect width="1200" height="440" fill={blend(wall_colors, daylight)}/>
  <rect width="1200" height="440" fill="url(#wallpaper)"/>
  <rect y="396" width="1200" height="304" fill={blend(floor_colors, daylight)}/>
  <Floorboards/>
  <Sampler/>
  <g transform="translate(-10 -44)"><Boxes/></g>
}

view Floorboards() {
  for board in -9..=9 {
    <path d="M {600 + board * 63} 396 L {600 + board * 92} 700" stroke="#35233a" stroke-width="2"/>
    joint = 430 + (board * 83).floor_mod(260)
    board_width = 63.0 + F64(joint - 396) * 29.0 / 304.0
    <path d="M {600.0 + F64(board) * board_width} {joint} h {board_width}" stroke="#35233a"/>
  }
  <rect y="374" width="1200" height="24" fill="#45406f"/>
  <rect y="374" width="1200" height="4" fill="#59538a"/>
}

view Sampler() {
  <g transform="translate(290 118) rotate(-4)" text-anchor="middle">
    <path d="M -40 -48 L 0 -74 L 40 -48" fill="none" stroke="#8d84ad" stroke-width="2"/>
    <rect x="-68" y="-50" width="136" height="100" rx="4" fill="#7a5148"/>
    <rect x="-59" y="-41" width="118" height="82" fill="#c2b2b0"/>
    <rect
      x="-53"
      y="-35"
      width="106"
      height="70"
      fill="none"
      stroke="#5d7f78"
      stroke-dasharray="3 4"
    />
    <text y="-7" font-size="19" fill="#7d3550">"BE OUR"</text>
    <text y="21" font-size="24" font-weight="bold" fill="#7d3550">"GUEST"</text>
  </g>
}

// Two cartons do for a bedside table.
view Boxes() {
  <g text-anchor="middle" font-size="17" font-weight="bold">
    <rect x="44" y="372" width="150" height="92" rx="3" fill="#80594b"/>
    <rect x="108" y="372" width="22" height="30" fill="#a07c62"/>
    <text x="119" y="440" fill="#452c33" transform="rotate(-3 119 440)">"TAXES"</text>
    <rect x="62" y="298" width="120" height="74" rx="3" fill="#9a6c52"/>
    <rect x="112" y="298" width="20" height="24" fill="#bd9670"/>
    <text x="122" y="352" fill="#52343a" transform="rotate(2 122 352)">"XMAS"</text>
  </g>
  <circle cx="122" cy="226" r="260" fill="url(#lamplight)"/>
  <path d="M 108 298 Q 92 272 116 252 V 238 H 128 V 252 Q 152 272 136 298 Z" fill="#5c9a9a"/>
  <path d="M 98 186 H 146 L 164 242 H 80 Z" fill="#ffd996"/>
}
