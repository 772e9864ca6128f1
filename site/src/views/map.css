.field { --emblem: var(--tint) }
.field rect {
  fill: color-mix(in srgb, var(--tint) 14%, var(--cream));
  stroke: var(--tint);
  stroke-width: 4;
  stroke-dasharray: 12 6;
  transition: fill 0.3s;
}
.field circle { fill: none; stroke: var(--tint); stroke-width: 2; opacity: 0.5 }
.field.reached rect { fill: color-mix(in srgb, var(--tint) 45%, var(--cream)); stroke-dasharray: none }

.pennant { --emblem: var(--cream); pointer-events: none }
.pennant rect { fill: var(--shade); stroke: var(--cream); stroke-width: 1.5 }

.track {
  fill: none;
  stroke: var(--shade);
  stroke-width: 5;
  stroke-dasharray: 0 10;
  stroke-linecap: round;
  opacity: 0.7;
}

.shadow { fill: #27351f40; pointer-events: none }
.wind-arrow { pointer-events: none; fill: var(--tint); stroke: var(--shade); stroke-width: 2; stroke-linejoin: round }
.wind-arrow.tucked { fill: var(--shade); stroke: var(--cream); stroke-width: 1.5 }
.silk { fill: var(--tint) }

/* A dashed stroke as wide as the balloon makes its wedges. */
.gores { fill: none; stroke: #ffffff59; stroke-width: 26; stroke-dasharray: 1 1 }
.rim { fill: none; stroke: var(--shade); stroke-width: 2 }
.crown { fill: var(--cream); stroke: var(--shade) }

.sketch { --emblem: var(--tint); pointer-events: none }
.sketch-path { pointer-events: none }
.sketch-path line { stroke: var(--tint); stroke-width: 6; opacity: 0.8 }
.disc { fill: var(--cream); stroke: var(--shade); stroke-width: 2.5; stroke-dasharray: 6 4 }
.sketch-path .disc { fill-opacity: 0.6 }
