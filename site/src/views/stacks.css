/* A second stack has the colors the other way round, since two can be tangled together. */
.outlined { --glow: white; --edge: var(--ink) }
.outlined.second { --glow: var(--ink); --edge: white }

.stack-outline { fill: none; stroke-linecap: round; stroke-linejoin: round }
.edge { stroke: var(--edge); stroke-width: 17 }
.glow { stroke: var(--glow); stroke-width: 12 }

rect { fill: var(--glow); stroke: var(--edge); stroke-width: 2.5 }
text { font: 700 22px var(--font-heading); dominant-baseline: central }
.title { fill: var(--ink) }
.stack-name { fill: var(--edge); text-anchor: middle }

@container picture (width < 380px) {
  text { font-size: 29px }
}
