.foothills { fill: #b9b9a0 }
.hedges { fill: #8fa877 }

.land-meadow, .land-pond, .land-farm { fill: #c5d89e }
.land-pasture, .land-wood { fill: #b6cf94 }
.land-wheat { fill: #e3deaa }
.land-furrows { fill: #d5d4a4 }
.land-orchard { fill: #cddca6 }

.grain, .sheep, .trees, .fruit-trees { fill: none; stroke-linecap: round }
.grain { stroke: #5d6a2f26; stroke-width: 2 }
.sheep { stroke: #f8f6e8; stroke-width: 7 }
.trees { stroke: #98b97f; stroke-width: 21 }
.fruit-trees { stroke: #aec78d; stroke-width: 14; stroke-dasharray: 0 28 }
.water { fill: #a9d0d3; stroke: #dbe8c3; stroke-width: 3 }
.roof { fill: #d3ab8b }

.rock { fill: #9a9990 }
.crag { fill: #7f7f80 }
.snow { fill: #f7f5ee }

text {
  fill: var(--ink);
  font: 700 20px var(--font-heading);
  text-anchor: middle;
  dominant-baseline: central;
}

/* A small picture needs larger type, to keep it over 9 pixels on the screen. */
@container picture (width < 380px) {
  text { font-size: 29px }
}
