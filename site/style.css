@import "stet/look";

@palette { color: #1f6b4a; gray: warm }

:root {
  --font-heading: Rockwell, "Roboto Slab", Georgia, "DejaVu Serif", serif;
  --spacing: 3.5px;
  --floor: light-dark(#efe9dd, #191715);
  --signal-yellow: #ffc53d;
  --signal-red: #e5484d;
}

aside h2 { font-size: 1.05rem }
[role=tabpanel] { padding-top: 0.8rem }

/* Toasts keep clear of the box and the side panel. */
@media (min-width: 50rem) { .toasts { --toasts-inset: auto 29rem 10.5rem auto } }

/* A row of number fields, all as wide as each other. */
.measures { display: grid; grid-auto-flow: column; grid-auto-columns: minmax(0, 1fr); gap: 0.6rem }
.measures.thirds { grid-template-columns: repeat(3, minmax(0, 1fr)) }
.measures input { width: 100%; min-width: 0 }

/* A pinch that starts on these is for the table, as it is in the rest of its frame. */
.zoomable-buttons { touch-action: pan-x pan-y }
