/* What several views share. A view's own rules are in the stylesheet beside it in src/, and the
   layout of the whole page is in src/app.css. */
@import "stet/look";

@palette { color: #141210; gray: neutral; buttons: ink }

/* Black on white. Red is kept for race numbers and confetti. */
:root {
  --ink: #141210;
  --paper: #fff;
  --red: #d8201a;
  --faint: #66625e;
  --wash: #e9e8e6;
  --blob: 42% 30% 38% 28% / 30% 40% 28% 42%;
  --font-sans: "Iowan Old Style", "Palatino Linotype", Palatino, Georgia, "Liberation Serif", serif;
  --font-heading: var(--font-sans);
  --font-size: 1.05rem;
}

body { background: var(--paper); color: var(--ink); }
p { margin: 0; }

button:not(.plain, .link, [role="tab"]) {
  border: 2px solid var(--ink);
  border-bottom-width: 3.5px;
  border-radius: 1.2rem 0.4rem 1rem 0.5rem / 0.5rem 1rem 0.4rem 1.1rem;
  background: var(--paper);
  color: var(--ink);
  font-weight: bold;

  &:hover { background: var(--wash); }
  &[aria-pressed="true"] { background: var(--ink); color: var(--paper); }
}

.toasts { --toasts-inset: 1rem 1rem auto auto; }

/* The drawings */

.ink { fill: var(--ink); }
.wash { fill: var(--ink); fill-opacity: 0.15; }
.paper { fill: var(--paper); }
.red { fill: var(--red); }
.gap { fill: transparent; }

.rope, .rope-twist, .chain, .string, .clearance { fill: none; stroke: var(--ink); stroke-linecap: round; }
.rope { stroke-width: 5.5; }
.rope-twist { stroke: var(--paper); stroke-width: 1.6; stroke-dasharray: 3 7; }
.chain { stroke-width: 3; stroke-dasharray: 5 6; }
.string { stroke-width: 1.4; }
.clearance { stroke: var(--faint); stroke-width: 2.5; stroke-dasharray: 1 8; }
.clearance text { fill: var(--faint); stroke: none; font-size: 17px; font-style: italic; text-anchor: middle; }
.word { fill: var(--ink); stroke: var(--paper); stroke-width: 7; stroke-linejoin: round; paint-order: stroke; }

@media (prefers-reduced-motion: reduce) {
  .confetti path { display: none; }
}

/* The small pictures */

.lettering { display: block; height: var(--letter-height); width: auto; max-width: 100%; margin-inline: auto; fill: currentColor; }
.thumbnail { display: block; width: 100%; height: auto; }
.bib { width: 1.6rem; }
.pennant { flex: none; width: 0.7rem; }

/* A list of pennants, in the program or the results */

.goals { margin: 0.3rem 0 0; padding: 0; list-style: none; font-size: var(--goals-size, 0.98rem); line-height: 1.35; }
.goals li { position: relative; display: flex; align-items: center; gap: 0.5rem; margin: 0; }
.goals .pennant { width: 0.9rem; }
