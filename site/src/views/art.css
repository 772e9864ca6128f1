.emblem { fill: var(--emblem, var(--shade)) }
.sandbag { fill: #efd49a; stroke: #5d4020; stroke-width: 1.2; stroke-linejoin: round }

.stars { display: inline-flex; gap: 2px }
.star { width: var(--star-size, 16px); height: var(--star-size, 16px); color: var(--input); stroke-width: 1.4; opacity: 0.6 }
.star.earned { fill: #f7bf35; color: #b97d08; opacity: 1 }
