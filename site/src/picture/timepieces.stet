// The two things that tell the time: the clock, and the sky in the window.
import colors { rgb }
import math { pi }
import ../hours { Time, daylight }
import ./paint { blend }

const zenith_colors = [rgb(14, 18, 52), rgb(58, 58, 126), rgb(126, 182, 228)]
const horizon_colors = [rgb(40, 52, 112), rgb(214, 112, 128), rgb(255, 222, 160)]
const rooftop_colors = [rgb(12, 13, 38), rgb(104, 84, 128)]

pub view WallClock(time: Time, is_hurried: Bool) {
  <g transform="translate(1040 150)" text-anchor="middle">
    <circle
      r="74"
      fill="#f1e7d6"
      stroke={if is_hurried { "#ffc877" } else { "#a8664f" }}
      stroke-width="12"
    />
    for mark in 0..12 {
      <path
        d="M 0 -60 v 7"
        stroke="#5a4a66"
        stroke-width={if mark % 3 == 0 { 5 } else { 2 }}
        transform="rotate({mark * 30})"
      />
    }
    <g stroke="#2a2148">
      <path
        id="hour-hand"
        d="M 0 6 V -33"
        stroke-width="7"
        transform="rotate({hours.hour_hand_degrees(time).to_fixed(1)})"
      />
      <path
        id="minute-hand"
        d="M 0 9 V -52"
        stroke-width="4"
        transform="rotate({hours.minute_hand_degrees(time).to_fixed(1)})"
      />
    </g>
    <circle r="6" fill="#e2574c"/>
    <text id="time" y="116" font-size="30" fill="#f4eee2">{hours.clock_text(time)}</text>
  </g>
}

pub view NightWindow(time: Time) {
  <g transform="translate(470 36)">
    <defs>
      <linearGradient id="sky" x2="0" y2="1">
        <stop offset="0" stop-color={blend(zenith_colors, daylight(time))}/>
        <stop offset="1" stop-color={blend(horizon_colors, daylight(time))}/>
      </linearGradient>
      <clipPath id="glass"><rect width="300" height="180"/></clipPath>
    </defs>
    <g clip-path="url(#glass)"><Outdoors time={time}/></g>
    <path
      d="M 0 0 H 300 V 180 H 0 Z M 100 0 V 180 M 200 0 V 180"
      fill="none"
      stroke="#7d76ad"
      stroke-width="7"
    />
    <rect x="-18" y="180" width="336" height="12" rx="4" fill="#948dc4"/>
    for side in [-1, 1] {
      <g transform="translate(150 0) scale({side} 1)">
        <path
          d="M 118 -14 H 186 V 208 Q 170 216 152 208 Q 154 160 168 134 Q 122 90 118 -14"
          fill="#7f4468"
        />
        <path
          d="M 140 -10 Q 146 80 174 130 M 164 -10 Q 166 80 179 130 M 175 142 L 168 206"
          fill="none"
          stroke="#633257"
          stroke-width="4"
        />
        <path d="M 166 136 h 20" stroke="#d9a95f" stroke-width="6"/>
      </g>
    }
    <path d="M -48 -14 H 348" stroke="#b98a5e" stroke-width="7"/>
  </g>
}

view Outdoors(time: Time) {
  (progress, light) = (F64(time) / F64(hours.morning), daylight(time))

  <rect width="300" height="180" fill="url(#sky)"/>
  <g fill="#fff6d8" opacity={1.0 - light}>
    for star in 0..22 {
      <circle cx={star * 137 % 300} cy={star * star * 23 % 130 + 6} r={F64(star % 3) * 0.5 + 0.9}/>
    }
    <path
      transform="translate({(62.0 + 220.0 * progress).to_fixed(1)} {(92.0 - 54.0 * (pi * progress).sin()).to_fixed(1)})"
      d="M 6 -24 A 25 25 0 1 0 22 12 A 21 21 0 0 1 6 -24"
    />
  </g>
  <circle cx="150" cy={220.0 - 108.0 * light} r="30" fill="#fff1b8"/>
  <path
    d="M 0 180 V 150 L 30 128 L 46 140 V 130 H 54 V 146 L 60 150 V 162 H 96 V 146 L 120 132 L 144 146 V 164 H 176 a 22 22 0 0 1 14 -32 a 18 18 0 0 1 30 10 a 14 14 0 0 1 6 20 H 244 V 144 L 272 124 L 300 144 V 180 Z"
    fill={blend(rooftop_colors, light)}
  />
}
