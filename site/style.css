@import "stet/look";

@palette { color: #141210; gray: neutral; buttons: ink }

/* Black on white. Red is kept for race numbers and confetti. */
:root {
  --ink: #141210;
  --paper: #fff;
  --red: #d8201a;
  --faint: #66625e;
  --font-sans: "Iowan Old Style", "Palatino Linotype", Palatino, Georgia, "Liberation Serif", serif;
  --font-heading: var(--font-sans);
  --font-size: 1.05rem;
}

body { background: var(--paper); color: var(--ink); }

main {
  display: grid;
  grid-template-columns: minmax(0, 1fr) 23rem;
  height: 100dvh;
}

/* The picture */

.stage { position: relative; overflow: hidden; min-height: 0; user-select: none; }
.scene { display: block; width: 100%; height: 100%; }

.ink { fill: var(--ink); }
.wash { fill: var(--ink); fill-opacity: 0.15; }
.paper { fill: var(--paper); }
.red { fill: var(--red); }

.rope, .rope-twist, .chain, .string, .clearance { fill: none; stroke: var(--ink); stroke-linecap: round; }
.rope { stroke-width: 5.5; }
.rope-twist { stroke: var(--paper); stroke-width: 1.6; stroke-dasharray: 3 7; }
.chain { stroke-width: 3; stroke-dasharray: 5 6; }
.string { stroke-width: 1.4; }
.clearance { stroke: var(--faint); stroke-width: 2.5; stroke-dasharray: 1 8; }
