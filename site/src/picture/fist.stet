import ../hand { Hand }
import ./stage { place }

// An arm in a pajama sleeve, with its knuckles down.
pub view Fist(hand: Hand) {
  spot = place(hand.body.position.x, hand.body.position.y)

  <g
    id="fist"
    transform="translate({spot.pair()}) scale({hand.body.radius / 68.0}) translate(0 8)"
    stroke="#8f5741"
    stroke-width="3"
  >
    <path d="M -34 -90 V -52 Q -58 -30 -58 14 H 58 Q 58 -30 34 -52 V -90 Z" fill="#e9ae88"/>
    for finger, length in [48, 61, 62, 52] key finger {
      <path d="M {finger * 29 - 58} 8 v {length - 22} a 14.5 14 0 0 0 29 0 V 8" fill="#e9ae88"/>
      <path
        d="M {finger * 29 - 49} {length - 22} q 5 3 11 0"
        fill="none"
        stroke-width="2"
        opacity="0.5"
      />
    }
    <path d="M 46 -34 Q 78 -14 74 14 Q 71 30 59 26 Q 54 14 52 -4" fill="#e9ae88"/>
    <g stroke="none">
      <path d="M -46 -96 L -62 -720 H 62 L 46 -96 Z" fill="#ece4f4"/>
      <path
        d="M -30 -100 l -10 -620 M 0 -100 v -620 M 30 -100 l 10 -620"
        stroke="#8f9fdd"
        stroke-width="13"
      />
      <rect x="-50" y="-108" width="100" height="32" rx="9" fill="#6f80c8"/>
    </g>
  </g>
}
