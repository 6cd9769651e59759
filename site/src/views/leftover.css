.leftover { display: grid; grid-template-columns: 1fr 1fr; gap: 1rem }
.meter { --fill: #2f9e63; font-variant-numeric: tabular-nums }
.meter.over { --fill: var(--signal-red) }

.bar {
  position: relative;
  height: 5px;
  margin-top: 2px;
  border-radius: 3px;
  background: var(--border);
}

.bar div { height: 100%; min-width: 5px; border-radius: inherit; background: var(--fill) }

.bar::after {
  content: "";
  position: absolute;
  inset: -2px auto -2px 50%;
  border-left: 2px solid var(--muted-foreground);
}
