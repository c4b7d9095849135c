// The guests' heads. Each is drawn about its center, and is some 80 units across. `facing` runs
// from -1, for looking left, to 1.
import ../guest { Guest }
import ../sleeper { Mood, Part }

pub view Head(guest: Guest, mood: Mood, facing: F64) {
  <g class="head {mood.name}" transform="rotate({(facing * Part.head.tilt).round()})">
    match guest {
      :gus => <Gus mood={mood} facing={facing}/>
      :mabel => <Mabel mood={mood} facing={facing}/>
      :pip => <Pip mood={mood} facing={facing}/>
      :biscuit => <Biscuit mood={mood} facing={facing}/>
    }
  </g>
}

view Gus(mood: Mood, facing: F64) {
  <ellipse rx="47" ry="10" cy="2" fill="#e39f80"/>
  <ellipse rx="40" ry="42" fill="#f2b896"/>
  <g class="mirrored" transform="scale({if facing < 0.0 { -1 } else { 1 }} 1)">
    <path d="M 37 -22 Q 24 -70 -22 -64 Q -62 -56 -66 -8 Q -52 -34 -38 -22 Z" fill="#d9534f"/>
    <path
      d="M 22 -47 Q -8 -54 -36 -38 M -16 -61 Q -34 -56 -47 -38"
      fill="none"
      stroke="#fbe9dd"
      stroke-width="5"
    />
    <circle cx="-66" cy="-4" r="10" fill="#fbe9dd"/>
  </g>
  <path d="M -37 -21 Q 0 -40 37 -21" fill="none" stroke="#b23d43" stroke-width="12"/>
  <g class="features" transform="translate({facing * 8.0} 0)">
    <Eyes mood={mood}/>
    <g transform="translate(0 8)"><Mouth mood={mood}/></g>
    <path d="M 0 12 Q -18 8 -27 25 Q -9 29 0 20 Q 9 29 27 25 Q 18 8 0 12" fill="#7c6a6b"/>
    <ellipse cx={facing * 2.0} cy="8" rx="9" ry="8" fill="#e58f78"/>
  </g>
}

view Mabel(mood: Mood, facing: F64) {
  for curl in -4..=4 {
    <circle cy="-37" r="17" fill="#3a2a3f" transform="rotate({curl * 27})"/>
  }
  <ellipse rx="36" ry="39" fill="#b47551"/>
  <path
    d="M -34 -16 Q -30 -44 0 -42 Q 30 -44 34 -16 Q 18 -22 6 -31 Q -10 -20 -34 -16"
    fill="#3a2a3f"
  />
  for curler in -1..=1 {
    <g transform="rotate({curler * 42})">
      <rect x="-12" y="-54" width="24" height="15" rx="6" fill="#f59ab5"/>
      <path d="M -4 -52 v 11 M 4 -52 v 11" stroke="#cf6a8f" stroke-width="2"/>
    </g>
  }
  <g class="features" transform="translate({facing * 7.0} 1)">
    <path d="M -22 13 h 3 M 19 13 h 3" stroke="#cc6a58" stroke-width="11"/>
    <Eyes mood={mood}/>
    <path d="M -5 10 q 5 5 10 0" fill="none" stroke="#7d4832" stroke-width="3"/>
    <Mouth mood={mood}/>
  </g>
}

// Pip won't take off the dinosaur suit.
view Pip(mood: Mood, facing: F64) {
  for spike in -1..=1 {
    <path d="M -11 -38 L 0 -59 L 11 -38" fill="#ffd45e" transform="rotate({spike * 32})"/>
  }
  <circle r="43" fill="#6cbf6a"/>
  <ellipse cy="4" rx="33" ry="31" fill="#fad0b0"/>
  <path
    d="M -30 -10 Q -22 -30 0 -28 Q 22 -30 30 -10 L 16 -19 L 9 -14 L 0 -20 L -9 -14 L -16 -19 Z"
    fill="#d9702f"
  />
  <g class="features" transform="translate({facing * 5.0} 3) scale(0.9)">
    <path
      d="M -23 12 h 0.1 M -17 15 h 0.1 M 17 15 h 0.1 M 23 12 h 0.1 M -2 11 h 4"
      stroke="#d98d62"
      stroke-width="3.5"
    />
    <Eyes mood={mood}/>
    <Mouth mood={mood}/>
  </g>
}

view Biscuit(mood: Mood, facing: F64) {
  <ellipse rx="38" ry="35" fill="#dea05c"/>
  <g class="features" transform="translate({facing * 5.0} 0)">
    <path d="M -4 -34 H 4 L 7 4 H -7 Z" fill="#fdf3e1"/>
    <ellipse cy="19" rx="23" ry="18" fill="#fdf3e1"/>
    <g transform="translate(0 -4) scale(1.1 1)"><Eyes mood={mood}/></g>
    if mood != :sore { <path d="M 0 29 v 6" stroke="#ec7f8b" stroke-width="10"/> }
    <path
      d="M -12 24 Q -5 31 0 22 Q 5 31 12 24 M 0 22 v -8"
      fill="none"
      stroke="#33222f"
      stroke-width="2.5"
    />
    <ellipse cy="11" rx="9" ry="6.5" fill="#33222f"/>
  </g>
  for side in [-1, 1] {
    <path
      transform="scale({side} 1) rotate({if mood == :startled { -70 } else { 0 }} 28 -26)"
      d="M 22 -30 Q 48 -34 54 4 Q 56 30 42 28 Q 30 24 31 -4 Z"
      fill="#7f4a2d"
    />
  }
}

view Eyes(mood: Mood) {
  for side in [-1, 1] {
    <g transform="scale({side} 1) translate(15 -2)" fill="none" stroke="#33222f" stroke-width="3">
      match mood {
        :asleep => <path d="M -7 0 q 7 7 14 0"/>
        :awake => {
          <ellipse rx="9" ry="8" fill="#fff" stroke="none"/>
          <circle r="3" fill="#33222f"/>
          <path d="M -7 11 q 7 4 14 0" stroke-width="2" opacity="0.5"/>
        }
        :startled => {
          <circle r="9" fill="#fff" stroke="none"/>
          <circle r="2" fill="#33222f"/>
        }
        :sore => {
          <path d="M -8 -1 a 8 8 0 0 0 16 -2" fill="#fff" stroke="none"/>
          <path d="M -9 -1 l 18 -2 M -8 -7 l 15 -5"/>
          <circle cy="1" r="1.5" fill="#33222f"/>
        }
      }
    </g>
  }
}

view Mouth(mood: Mood) {
  <g fill="none" stroke="#5c2733" stroke-width="3">
    match mood {
      :asleep => <path d="M -7 22 q 7 6 14 0"/>
      :awake => <path d="M -7 24 h 14"/>
      :startled => <ellipse cy="25" rx="4" ry="5" fill="#5c2733"/>
      :sore => <path d="M -8 26 q 8 -6 16 0"/>
    }
  </g>
}

pub view Portrait(guest: Guest, mood: Mood) {
  <svg class="portrait" viewBox="-80 -76 160 128" aria-hidden="true" stroke-linecap="round">
    <Head guest={guest} mood={mood} facing={0.0}/>
  </svg>
}
