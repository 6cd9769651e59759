g { pointer-events: none }
.body { fill: var(--livery) }
.roof { fill: rgb(255 255 255 / 0.28) }
circle { fill: rgb(0 0 0 / 0.35) }
