// The sleepers, seen from the foot of the bed. The nearest circle of each is the body that the
// mattress feels, so what seems to touch the floor does.
import ../guest { Guest }
import ../sleeper { Mood, Part, Sleeper }
import ./faces { Head }
import ./stage { Spot, place, scale_at }

// A sleeping bag is drawn as a puff at each of these depths, and then one at the cut.
const puff_depths = [0.39, 0.26, 0.13]

data Outfit { cloth: Literal, seam: Literal, feet: Literal }

table outfit(guest: Guest) -> Outfit {
  :gus     => Outfit { cloth: "#63ad8f", seam: "#39766a", feet: "#f2b896" }
  :mabel   => Outfit { cloth: "#eebc57", seam: "#b97f35", feet: "#c98d68" }
  :pip     => Outfit { cloth: "#a993e6", seam: "#715cb5", feet: "#fad0b0" }
  :biscuit => Outfit { cloth: "#c9884a", seam: "#7f4a2d", feet: "#fdf3e1" }
}

fn center(sleeper: Sleeper, depth: F64 = 0.0) -> Spot {
  place(sleeper.body.position.x, sleeper.body.position.y, depth: depth)
}

pub fn head_spot(sleeper: Sleeper) -> Spot {
  (x, y) = (sleeper.body.position.x, sleeper.body.position.y)
  if sleeper.guest == :biscuit { return place(x + sleeper.facing() * 17.0, y + 4.0) }
  place(x + sleeper.lean * 34.0, y + sleeper.body.radius * 1.4 - 24.0, depth: 0.6)
}

// The part of the picture that a sleeper's face takes up, however it's tilted.
pub data Face { center: Spot, radius: F64 }

pub fn face_of(sleeper: Sleeper) -> Face {
  Face { center: head_spot(sleeper), radius: 54.0 * head_scale(sleeper) }
}

fn head_scale(sleeper: Sleeper) -> F64 {
  if sleeper.guest == :biscuit { 0.88 } else { 0.5 + sleeper.body.radius / 140.0 }
}

fn lean_degrees(sleeper: Sleeper) -> Text { sleeper.lean.to_degrees().to_fixed(1) }

pub view Figure(sleeper: Sleeper, mood: Mood) {
  if sleeper.guest == :biscuit {
    <Dog sleeper={sleeper} mood={mood}/>
  } else {
    <Person sleeper={sleeper} mood={mood}/>
  }
}

view Person(sleeper: Sleeper, mood: Mood) {
  colors = outfit(sleeper.guest)
  radius = sleeper.body.radius

  <g transform="translate({head_spot(sleeper).pair()}) scale({head_scale(sleeper)})">
    <path
      class="pillow"
      d="M -70 -30 Q 0 -50 70 -30 Q 60 14 72 58 Q 0 72 -72 58 Q -60 14 -70 -30"
      fill="#e9e4f7"
      stroke="#b3abd6"
      stroke-width="4"
      transform="rotate({lean_degrees(sleeper)})"
    />
    <g transform="rotate({sleeper.lean_of(:head).to_fixed(1)})">
      <Head guest={sleeper.guest} mood={mood} facing={sleeper.facing()}/>
    </g>
  </g>
  <g fill={colors.cloth} stroke={colors.seam} stroke-width="3">
    for index, depth in puff_depths key index {
      <g transform="translate({center(sleeper, depth: depth).pair()}) scale({scale_at(depth)})">
        <circle r={radius}/>
        if index == 0 { <TurnedDownEdge sleeper={sleeper}/> }
      </g>
    }
    <g class="body" transform="translate({center(sleeper).pair()})">
      <circle class="outline" r={radius}/>
      <circle
        r={radius - 10.0}
        stroke-dasharray="7 10"
        transform="rotate({sleeper.roll.to_degrees().to_fixed(1)})"
      />
      <g transform="rotate({sleeper.lean_of(:feet).to_fixed(1)}) scale({radius / 70.0})">
        for side in [-1, 1] {
          <g
            class="foot"
            transform="rotate({(sleeper.facing() * Part.feet.tilt).round()}) scale({side} 1)"
          >
            <Foot color={colors.feet}/>
          </g>
        }
      </g>
    </g>
  </g>
}

// The top of the sleeping bag, with two hands holding it up.
view TurnedDownEdge(sleeper: Sleeper) {
  <g transform="rotate({lean_degrees(sleeper)}) scale({sleeper.body.radius / 70.0})">
    <path d="M -52 -43 A 67 67 0 0 1 52 -43" fill="none" stroke="#fdf6e8" stroke-width="11"/>
    for angle in [-33, 33] {
      <path
        d="M -7 -72 v 10 M 0 -73 v 13 M 7 -72 v 10"
        stroke={outfit(sleeper.guest).feet}
        stroke-width="7.5"
        transform="rotate({angle})"
      />
    }
  </g>
}

view Foot(color: Literal) {
  <g transform="translate(20 4) rotate(9)" fill={color} stroke="#70402f99" stroke-width="2">
    <circle cx="16" cy="-21" r="4.5"/>
    <circle cx="10" cy="-27" r="5"/>
    <circle cx="2.5" cy="-30" r="5.5"/>
    <ellipse cx="-8" cy="-31" rx="7.5" ry="9"/>
    <path d="M -15 -16 Q -12 -28 4 -25 Q 20 -21 18 -6 Q 15 8 12 22 Q 9 34 -2 33 Q -14 31 -11 16 Q -7 4 -13 -6 Q -16 -11 -15 -16"/>
    <path d="M -7 -6 q 6 5 4 14" fill="none" opacity="0.5"/>
  </g>
}

view Dog(sleeper: Sleeper, mood: Mood) {
  colors = outfit(sleeper.guest)

  <g class="body" transform="translate({center(sleeper).pair()}) rotate({lean_degrees(sleeper)})">
    <g class="mirrored" transform="scale({if sleeper.facing() < 0.0 { -1 } else { 1 }} 1)">
      <g transform="translate(-38 -22)">
        <g class="tail" fill="none" stroke-width="12">
          <path d="M 0 0 Q -22 -10 -20 -34" stroke={colors.seam}/>
          <path d="M -20 -32 q 0 -6 3 -11" stroke={colors.feet}/>
        </g>
      </g>
      <circle
        class="outline"
        r={sleeper.body.radius}
        fill={colors.cloth}
        stroke={colors.seam}
        stroke-width="3"
      />
      <path d="M -49 -8 A 50 50 0 0 1 16 -47 Q 2 -6 -49 -8" fill={colors.seam}/>
      <path d="M -40 22 Q -34 0 -12 10" fill="none" stroke={colors.seam} stroke-width="3"/>
      for x in [-24, 6, 36] {
        <ellipse
          cx={x}
          cy="37"
          rx="14"
          ry="9"
          fill={colors.feet}
          stroke="#c9a988"
          stroke-width="2"
        />
      }
    </g>
  </g>
  <g transform="translate({head_spot(sleeper).pair()}) rotate({sleeper.lean_of(:head).to_fixed(1)}) scale({head_scale(sleeper)})">
    <Head guest={:biscuit} mood={mood} facing={sleeper.facing()}/>
  </g>
}

pub view Snore(sleeper: Sleeper) {
  <g class="snore" transform="translate({head_spot(sleeper).pair()})" aria-hidden="true">
    for letter in 0..3 {
      <text
        x="38"
        y="-46"
        style.animation-delay="{F64(letter) * -1.2 - F64(Int(sleeper.guest)) * 0.5}s"
      >
        "z"
      </text>
    }
  </g>
}
