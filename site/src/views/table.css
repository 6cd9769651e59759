svg { user-select: none; overflow: visible }
.frame { stroke: #a9794a; stroke-linejoin: round }
.baize { fill: light-dark(#47755a, #2f5240) }
.grid { fill: none; stroke: rgb(255 255 255 / 0.13) }
.caption { fill: var(--muted-foreground) }
