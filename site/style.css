@import "stet/look";

@palette { color: #141210; gray: neutral; buttons: ink }

/* Black on white. Red is kept for race numbers and confetti. */
:root {
  --ink: #141210;
  --paper: #fff;
  --red: #d8201a;
  --faint: #66625e;
  --wash: #e9e8e6;
  --blob: 42% 30% 38% 28% / 30% 40% 28% 42%;
  --font-sans: "Iowan Old Style", "Palatino Linotype", Palatino, Georgia, "Liberation Serif", serif;
  --font-heading: var(--font-sans);
  --font-size: 1.05rem;
}

body { background: var(--paper); color: var(--ink); }

main {
  display: grid;
  grid-template-columns: minmax(0, 1fr) 23rem;
  height: 100dvh;
}

/* The picture */

.stage { position: relative; overflow: hidden; min-height: 0; user-select: none; }
.scene { display: block; width: 100%; height: 100%; touch-action: none; }

.ink { fill: var(--ink); }
.wash { fill: var(--ink); fill-opacity: 0.15; }
.paper { fill: var(--paper); }
.red { fill: var(--red); }

.rope, .rope-twist, .chain, .string, .clearance { fill: none; stroke: var(--ink); stroke-linecap: round; }
.rope { stroke-width: 5.5; }
.rope-twist { stroke: var(--paper); stroke-width: 1.6; stroke-dasharray: 3 7; }
.chain { stroke-width: 3; stroke-dasharray: 5 6; }
.string { stroke-width: 1.4; }
.clearance { stroke: var(--faint); stroke-width: 2.5; stroke-dasharray: 1 8; }
.word { fill: var(--ink); stroke: var(--paper); stroke-width: 7; stroke-linejoin: round; paint-order: stroke; }

.countdown, .news { position: absolute; pointer-events: none; }
.countdown { top: 1rem; left: 1.4rem; line-height: 1.25; }
.countdown strong { font-size: 1.45rem; font-variant-numeric: tabular-nums; }
.countdown p { font-style: italic; }

/* The commentary is written in white on the river. */
.news { inset: auto 0 0.3rem; display: grid; justify-items: center; color: var(--paper); line-height: 1.3; }
.news p { background: var(--ink); padding: 0 0.7rem; border-radius: 1rem; font-style: italic; }
.news p:not(:last-child) { color: #b9b5b0; }

.lettering { display: block; height: var(--letter-height); width: auto; max-width: 100%; margin-inline: auto; fill: currentColor; }

.title, .results { position: absolute; inset: 3.5% 1rem auto; text-align: center; }
.title { --letter-height: min(8.6vh, 6vw); pointer-events: none; transition: opacity 0.4s; }
.title h1 { rotate: -2deg; }
.title p { margin-top: 0.6rem; color: var(--ink); font-size: 1.2rem; font-style: italic; }
.title.faded { opacity: 0; }

.results { --letter-height: min(11vh, 8vw); display: grid; gap: 0.5rem; max-width: 40rem; margin-inline: auto; }
.results { background: var(--paper); border-radius: 2rem; box-shadow: 0 0 1rem 0.6rem var(--paper); }
.results p { font-size: 1.25rem; line-height: 1.3; text-wrap: balance; }
.results .longest-chain { font-size: 1rem; font-style: italic; }

/* The panel */

.panel { display: flex; flex-direction: column; justify-content: space-between; gap: 0.6rem; padding: 0.8rem 1.1rem; overflow: hidden auto; }
.thumbnail { display: block; width: 100%; height: auto; }
.bib { width: 1.6rem; }

button:not(.plain, .link, [role="tab"]) {
  border: 2px solid var(--ink);
  border-bottom-width: 3.5px;
  border-radius: 1.2rem 0.4rem 1rem 0.5rem / 0.5rem 1rem 0.4rem 1.1rem;
  background: var(--paper);
  color: var(--ink);
  font-weight: bold;

  &:hover { background: var(--wash); }
  &[aria-pressed="true"] { background: var(--ink); color: var(--paper); }
}
