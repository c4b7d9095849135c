import ./faces { Head }

// Biscuit waits here, wide awake, for an invitation.
pub view Basket(has_dog: Bool) {
  <g transform="translate(1112 500)">
    <ellipse cy="42" rx="78" ry="14" fill="#0d0a1f" opacity="0.35"/>
    <ellipse rx="72" ry="22" fill="#8a3f55" stroke="#b98a5e" stroke-width="8"/>
    if has_dog {
      <g id="waiting-dog">
        <ellipse cx="14" cy="-8" rx="48" ry="32" fill="#7f4a2d"/>
        <g transform="translate(-14 -30) scale(0.8)">
          <Head guest={:biscuit} mood={:startled} facing={-1.0}/>
        </g>
      </g>
    }
    <path d="M -74 0 Q 0 32 74 0 L 66 36 Q 0 62 -66 36 Z" fill="#9a6c52"/>
    <path
      d="M -68 16 Q 0 44 68 16 M -60 30 Q 0 53 64 29"
      fill="none"
      stroke="#704a42"
      stroke-width="4"
      stroke-dasharray="9 9"
    />
    <path d="M -72 0 Q 0 30 72 0" fill="none" stroke="#b98a5e" stroke-width="9"/>
    if has_dog {
      <path d="M -38 6 v 6 M 4 9 v 6" stroke="#fdf3e1" stroke-width="18"/>
    }
  </g>
}
