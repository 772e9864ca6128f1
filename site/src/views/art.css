.emblem { fill: var(--emblem, var(--shade)) }
.sandbag { fill: #efd49a; stroke: #5d4020; stroke-width: 1.2; stroke-linejoin: round }
