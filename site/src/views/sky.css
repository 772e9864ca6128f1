/* The time of day sets the colors at the two ends of the sky, and the layers step between them. */
.air { fill: color-mix(in oklch, var(--sky-top) var(--altitude), var(--sky-bottom)) }
.height-0 { --altitude: 0% }
.height-1 { --altitude: 25% }
.height-2 { --altitude: 50% }
.height-3 { --altitude: 75% }
.height-4 { --altitude: 100% }

.boundary { stroke: #ffffff70; stroke-width: 1.5 }
.height-4 .boundary { display: none }
.key { fill: #fffaf0a8 }

.dial { fill: var(--ink) }
.needle { fill: var(--cream) }
.stillness { fill: none; stroke: var(--cream); stroke-width: 3.5 }

text { fill: var(--ink); dominant-baseline: central }
.load { font-size: 18px; font-weight: 700 }
.wind { font: italic 20px var(--font-heading) }
.caption { font: italic 17px var(--font-heading) }
.name { font: 700 20px var(--font-heading); text-anchor: middle }
.name.row { font-size: 17px }

/* A small picture needs larger type, to keep it over 9 pixels on the screen. The count of bags then
   takes the place of the wind's name. */
@container picture (width < 380px) {
  .load, .name, .name.row { font-size: 29px }
  .load { translate: -50px 37px }
  .wind { font-size: 0 }
}

.far-hills { fill: color-mix(in oklab, var(--sky-top) 45%, #8d9a8a); opacity: 0.55 }
.earth { fill: #9db684 }
.plot { fill: #c9dba2 }
.plot.odd { fill: #b8d094 }

/* Clouds ride their layer's wind. One that's blown north shrinks into the distance. */
.cloud { --eastward: 0; --northward: 0; fill: white; animation: ride 14s linear infinite }
.blowing-east .cloud, .blowing-northeast .cloud, .blowing-southeast .cloud { --eastward: 1 }
.blowing-west .cloud, .blowing-northwest .cloud, .blowing-southwest .cloud { --eastward: -1 }
.blowing-north .cloud, .blowing-northeast .cloud, .blowing-northwest .cloud { --northward: 1 }
.blowing-south .cloud, .blowing-southeast .cloud, .blowing-southwest .cloud { --northward: -1 }

@keyframes ride {
  from { translate: calc(var(--eastward) * -70px); scale: calc(0.9 + var(--northward) * 0.45); opacity: 0 }
  20%, 80% { opacity: 0.42 }
  to { translate: calc(var(--eastward) * 70px); scale: calc(0.9 - var(--northward) * 0.45); opacity: 0 }
}

@media (prefers-reduced-motion: reduce) {
  .cloud { animation: none; opacity: 0.35 }
}
