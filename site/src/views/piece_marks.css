.mark { pointer-events: none }
circle { fill: #26323c; stroke: white; stroke-width: 1.5 }
.going circle { fill: #a3181e }
rect { fill: white }
line, path { fill: none; stroke: white; stroke-width: 2; stroke-linecap: round }

@media (max-width: 34rem) { .mark > * { scale: 2 } }
