/* The frame lets a finger scroll the page, which would cancel a drag. */
svg { touch-action: none; margin-inline: auto; user-select: none; overflow: visible }
.frame { stroke: #a9794a; stroke-linejoin: round }
.baize { fill: light-dark(#47755a, #2f5240) }
.grid { fill: none; stroke: rgb(255 255 255 / 0.13) }
.caption { fill: var(--muted-foreground) }

.piece, .knob { cursor: grab }
.piece:hover { --ballast: #f4eedf }
.piece.in-section { --ballast: #cfe3ee }
.piece.overhanging { --ballast: #ff9e8a }
.piece.highlighted { --ballast: #d9b8ff }
.piece.selected { --ballast: #6cc4f5 }
.piece.faded { opacity: 0.5 }

.arm { stroke: #6cc4f5; stroke-linecap: round; pointer-events: none }
.knob circle { fill: #6cc4f5 }
.knob path { fill: none; stroke: #0c3349; stroke-width: 2; stroke-linecap: round }

@media (max-width: 34rem) {
  .knob > * { scale: 2.2 }
  .caption { display: none }
}
