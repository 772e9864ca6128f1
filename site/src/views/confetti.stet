// A burst of paper around the origin, for a balloon that has come home.

const pieces = 14

pub view Confetti() {
  <g class="confetti">
    for piece in 0..pieces {
      <g transform="rotate({piece * 360 / pieces})">
        <rect
          x="-3"
          y="-6"
          width="6"
          height="12"
          rx="2"
          style.animation-delay="{piece * 5 % 7 * 60}ms"
        />
      </g>
    }
  </g>
}
