@import "stet/look";

@palette { color: #141210; gray: neutral; buttons: ink }

/* Black on white. Red is kept for race numbers and confetti. */
:root {
  --ink: #141210;
  --paper: #fff;
  --red: #d8201a;
  --faint: #66625e;
  --wash: #e9e8e6;
  --blob: 42% 30% 38% 28% / 30% 40% 28% 42%;
  --font-sans: "Iowan Old Style", "Palatino Linotype", Palatino, Georgia, "Liberation Serif", serif;
  --font-heading: var(--font-sans);
  --font-size: 1.05rem;
}

body { background: var(--paper); color: var(--ink); }

main {
  display: grid;
  grid-template-columns: minmax(0, 1fr) 23rem;
  height: 100dvh;
}

/* The picture */

.stage { position: relative; overflow: hidden; min-height: 0; user-select: none; }
.scene { display: block; width: 100%; height: 100%; touch-action: none; }

.ink { fill: var(--ink); }
.wash { fill: var(--ink); fill-opacity: 0.15; }
.paper { fill: var(--paper); }
.red { fill: var(--red); }

.rope, .rope-twist, .chain, .string, .clearance { fill: none; stroke: var(--ink); stroke-linecap: round; }
.rope { stroke-width: 5.5; }
.rope-twist { stroke: var(--paper); stroke-width: 1.6; stroke-dasharray: 3 7; }
.chain { stroke-width: 3; stroke-dasharray: 5 6; }
.string { stroke-width: 1.4; }
.clearance { stroke: var(--faint); stroke-width: 2.5; stroke-dasharray: 1 8; }
.word { fill: var(--ink); stroke: var(--paper); stroke-width: 7; stroke-linejoin: round; paint-order: stroke; }

.countdown, .news { position: absolute; pointer-events: none; }
.countdown { top: 1rem; left: 1.4rem; line-height: 1.25; }
.countdown strong { font-size: 1.45rem; font-variant-numeric: tabular-nums; }
.countdown p { font-style: italic; }

/* The commentary is written in white on the river. */
.news { inset: auto 0 0.3rem; display: grid; justify-items: center; color: var(--paper); line-height: 1.3; }
.news p { background: var(--ink); padding: 0 0.7rem; border-radius: 1rem; font-style: italic; }
.news p:not(:last-child) { color: #b9b5b0; }

/* The panel */

.panel { display: flex; flex-direction: column; justify-content: space-between; gap: 0.6rem; padding: 0.8rem 1.1rem; overflow: hidden auto; }
.thumbnail { display: block; width: 100%; height: auto; }
.bib { width: 1.6rem; }
