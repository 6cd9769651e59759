.scraping { --livery: #1d4e89 }
.extent { stroke: var(--signal-red); stroke-width: 13; stroke-linecap: round }
.extent, .flag { pointer-events: none }
circle { fill: rgb(229 72 77 / 0.3); stroke: white; stroke-width: 2.5 }

text {
  fill: white;
  stroke: #a3181e;
  stroke-width: 6;
  stroke-linejoin: round;
  paint-order: stroke;
  font-size: 15px;
  font-weight: 700;
}

@media (max-width: 34rem) { .flag > * { scale: 2 } }
