// The office behind the applicants.

// This is the left half of the wall, with half of a window. The right half is its reflection.
pub view Wall() {
  <svg class="wall" viewBox="0 0 600 240" preserveAspectRatio="xMaxYMax slice" aria-hidden="true">
    <path class="window" d="M 604 240 H 400 V 150 C 400 60 490 14 604 12 Z"/>
    <path class="hills" d="M 604 240 H 402 V 190 Q 460 150 520 180 T 604 176 Z"/>
    <path
      class="stars"
      d="M 430 120 h 0 M 452 84 h 0 M 492 54 h 0 M 560 36 h 0 M 580 78 h 0 M 422 156 h 0"
    />
    <path class="bars" d="M 400 240 V 150 C 400 60 490 14 604 12 M 600 12 V 240 M 400 150 H 600"/>
    for shelf in [72, 146] {
      <path class="shelf" d="M 0 {shelf} H 372"/>
      for i in 0..19 {
        height = 34 + (i * 7 + shelf) % 5 * 4
        <rect
          class="ledger-{(i * 5 + shelf) % 3}"
          x={i * 19 + 4}
          y={shelf - 3 - height}
          width="16"
          height={height}
          rx="2"
        />
      }
    }
    <g transform="translate(352 240)">
      <circle class="glow" cy="-48" r="26"/>
      <path fill="#f1e4c3" d="M -6 -6 V -36 h 12 V -6 Z"/>
      <path fill="#c79a45" d="M -16 0 q 0 -8 16 -8 t 16 8 Z"/>
      <path class="flame" d="M 0 -58 C 8 -46 7 -38 0 -38 S -8 -46 0 -58 Z"/>
    </g>
  </svg>
}
