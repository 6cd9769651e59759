@import "stet/look";

@palette { color: #1f6b4a; gray: warm }

:root {
  --font-heading: Rockwell, "Roboto Slab", Georgia, "DejaVu Serif", serif;
  --spacing: 3.5px;
  --floor: light-dark(#efe9dd, #191715);
  --signal-yellow: #ffc53d;
  --signal-red: #e5484d;
}
