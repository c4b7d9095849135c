// How the sleepers let you know that they've reached the floor.
import ../guest { Guest }
import ../sleeper { Sleeper }
import ./figures { head_spot }
import ./stage { place }

const grumble_seconds = 2.2

table grumbles(guest: Guest) -> List<Str> {
  :gus     => ["Oof.", "My hip!", "Is this oak?", "Hotel. Next time.", "I’m fine."]
  :mabel   => ["Oh, honestly.", "I heard hissing.", "Move over!", "So thoughtful.", "Is it morning?"]
  :pip     => ["We’re sinking!", "I’m a taco!", "Are you awake?", "Again!"]
  :biscuit => ["Wuff.", "Hrrmph.", "(long sigh)"]
}

// Only the last sleeper to turn gets a word in, so two bubbles never overlap.
pub view Grumble(sleepers: [Sleeper]) {
  speaker = sleepers.min_by(sleeper => sleeper.seconds_since_turn) else return

  if speaker.seconds_since_turn > grumble_seconds { return }

  lines = grumbles(speaker.guest)
  line = lines[(speaker.rest.turns - 1) % lines.size]
  half_width = 22 + line.char_count() * 6

  <g
    id="grumble"
    transform="translate({head_spot(speaker).pair()}) translate(0 -68)"
    fill="#fdf6e8"
  >
    <rect x={-half_width} y="-60" width={2 * half_width} height="46" rx="23"/>
    <path d="M -12 -16 L 0 2 L 10 -16"/>
    <text y="-28" text-anchor="middle" font-size="26" font-style="italic" fill="#2a2148">
      {line}
    </text>
  </g>
}

// Marks the place where a sleeper is touching the floor.
pub view SoreSpot(sleeper: Sleeper) {
  <path
    class="sore-spot"
    transform="translate({place(sleeper.body.position.x, 0.0).pair()}) scale(0.7)"
    d="M -36 2 L -16 -3 L -22 -14 L -6 -8 L 0 -19 L 6 -8 L 22 -14 L 16 -3 L 36 2 L 14 5 L 17 14 L 0 8 L -17 14 L -14 5 Z"
    fill="#ffe08a"
    stroke="#e2574c"
    stroke-width="3"
  />
}
