.loose-end { cursor: pointer; outline: none }
.reach { fill: transparent }
.loose-ends:hover .aimed-at .reach { fill: rgb(255 255 255 / 0.45) }
.loose-end:focus-visible .reach { stroke: white; stroke-width: 3 }
.disc { fill: white; stroke: #b97700; stroke-width: 3 }
[aria-pressed="true"] .disc { fill: var(--signal-yellow); stroke: #3b2a00; stroke-width: 2 }
text { fill: #3b2a00; font-size: 15px; font-weight: 700; text-anchor: middle }

/* The table is drawn small on a phone, where a finger needs a bigger target. */
@media (max-width: 34rem) { .loose-end > * { scale: 2.2 } }
