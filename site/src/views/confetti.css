.confetti { pointer-events: none }
rect { fill: var(--tint); opacity: 0; animation: burst 1.3s ease-out 3 }
g g:nth-child(even) rect { fill: var(--cream) }

@keyframes burst {
  from { translate: 0 -24px; opacity: 1 }
  70% { opacity: 1 }
  to { translate: 0 -84px; rotate: 200deg; opacity: 0 }
}

@media (prefers-reduced-motion: reduce) {
  rect { animation: none }
}
