.suggested { --ballast: var(--signal-yellow); pointer-events: none }
.suggested.misses { --ballast: #ff9e8a }

text {
  fill: white;
  stroke: #22402f;
  stroke-linejoin: round;
  paint-order: stroke;
  font-weight: 600;
  text-anchor: middle;
  dominant-baseline: central;
  pointer-events: none;
}

/* The names would be too small to read on a phone, and the list has them too. */
@media (max-width: 34rem) { text { display: none } }
