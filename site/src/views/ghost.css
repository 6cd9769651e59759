.suggested { --ballast: var(--signal-yellow); pointer-events: none }
.suggested.misses { --ballast: #ff9e8a }

text {
  fill: white;
  stroke: #22402f;
  stroke-linejoin: round;
  paint-order: stroke;
  font-weight: 600;
  text-anchor: middle;
  dominant-baseline: central;
  pointer-events: none;
}
