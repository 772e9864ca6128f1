.field { --emblem: var(--cream) }
.field > path { fill: var(--tint) }

.plumb line { stroke: var(--shade); stroke-width: 2; stroke-dasharray: 2 6; stroke-linecap: round; opacity: 0.75 }
.plumb ellipse { fill: var(--shade); stroke: var(--cream); stroke-width: 1.5 }

.silk, .stripe { fill: var(--tint) }
.gores { fill: #ffffff66 }
.rim, .ropes { fill: none; stroke: var(--shade); stroke-width: 1.6 }
.crest { fill: var(--cream); stroke: var(--shade) }
.crest.stacked { stroke: var(--ink); stroke-width: 4 }
.wicker { fill: #a9713a; stroke: #5d4020; stroke-width: 1.2 }

.sketch { fill: color-mix(in srgb, var(--tint) 30%, white); fill-opacity: 0.6; stroke: var(--shade); stroke-width: 2; stroke-dasharray: 6 4 }
.bag-path { stroke: #b9803f; stroke-width: 9; stroke-linecap: round; opacity: 0.85 }

.falling, .sketch { pointer-events: none }
.dust { fill: none; stroke: var(--cream); stroke-width: 6; stroke-dasharray: 0 11; stroke-linecap: round }

.swaying { animation: sway 3s ease-in-out infinite alternate }
.sol .swaying { animation-delay: -1.1s }
.luna .swaying { animation-delay: -2.3s }
.nova .swaying { animation-delay: -3.9s }

@keyframes sway {
  from { rotate: -2.5deg }
  to { rotate: 2.5deg }
}

@media (prefers-reduced-motion: reduce) {
  .swaying { animation: none }
}
