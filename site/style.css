@import "stet/look";

@palette { color: #141210; gray: neutral; buttons: ink }

/* Black on white. Red is kept for race numbers and confetti. */
:root {
  --ink: #141210;
  --paper: #fff;
  --red: #d8201a;
  --faint: #66625e;
  --wash: #e9e8e6;
  --blob: 42% 30% 38% 28% / 30% 40% 28% 42%;
  --font-sans: "Iowan Old Style", "Palatino Linotype", Palatino, Georgia, "Liberation Serif", serif;
  --font-heading: var(--font-sans);
  --font-size: 1.05rem;
}

body { background: var(--paper); color: var(--ink); }
p { margin: 0; }

main {
  display: grid;
  grid-template-columns: minmax(0, 1fr) 23rem;
  grid-template-rows: minmax(0, 1fr) auto;
  height: 100dvh;
}

/* The picture */

.stage { position: relative; overflow: hidden; min-height: 0; user-select: none; }
.scene { position: relative; display: block; width: 100%; height: 100%; touch-action: none; -webkit-tap-highlight-color: transparent; }

.ink { fill: var(--ink); }
.wash { fill: var(--ink); fill-opacity: 0.15; }
.paper { fill: var(--paper); }
.red { fill: var(--red); }
.gap { fill: transparent; }

.rope, .rope-twist, .chain, .string, .clearance { fill: none; stroke: var(--ink); stroke-linecap: round; }
.rope { stroke-width: 5.5; }
.rope-twist { stroke: var(--paper); stroke-width: 1.6; stroke-dasharray: 3 7; }
.chain { stroke-width: 3; stroke-dasharray: 5 6; }
.string { stroke-width: 1.4; }
.clearance { stroke: var(--faint); stroke-width: 2.5; stroke-dasharray: 1 8; }
.clearance text { fill: var(--faint); stroke: none; font-size: 17px; font-style: italic; text-anchor: middle; }
.word { fill: var(--ink); stroke: var(--paper); stroke-width: 7; stroke-linejoin: round; paint-order: stroke; }

.replay-mark { --letter-height: 2.8rem; position: absolute; top: 0.9rem; right: 1.2rem; margin: 0; rotate: 4deg; }

.lettering { display: block; height: var(--letter-height); width: auto; max-width: 100%; margin-inline: auto; fill: currentColor; }

.title { position: absolute; inset: 3.5% 1rem auto; text-align: center; }

/* Two lines of letters and the sentence have to fit above the Puffin's funnel, which is 25vh down. */
.title { --letter-height: min(8.6vh, 6vw, 10.5vh - 1.35rem); pointer-events: none; transition: opacity 0.4s; }
.title h1 { rotate: -2deg; }
.title p { margin-top: 0.6rem; color: var(--ink); font-size: 1.2rem; font-style: italic; }
.title.faded { opacity: 0; }

/* The later boats need the sky for their funnels. */
.title.compact { --letter-height: min(4.6vh, 3.4vw); top: 1.5%; }
.title.compact h1 { display: flex; justify-content: center; gap: 0.3rem; rotate: none; }
.title.compact .lettering { margin: 0; }
.title.compact p { display: none; }

/* The panel */

/* Words for screen readers are placed absolutely. They have to scroll with the panel, or they would
   hang below the window, and the whole page would scroll to them. */
.panel { position: relative; grid-area: 1 / 2 / 3; display: flex; flex-direction: column; justify-content: space-between; gap: 0.6rem; padding: 0.8rem 1.1rem; overflow: hidden auto; }
.thumbnail { display: block; width: 100%; height: auto; }
.bib { width: 1.6rem; }

/* Nothing can be picked up in a replay, but the pieces are as plain to see as they were. */
:where(main:has(.deck)) .piece:disabled { opacity: 1; }

button:not(.plain, .link, [role="tab"]) {
  border: 2px solid var(--ink);
  border-bottom-width: 3.5px;
  border-radius: 1.2rem 0.4rem 1rem 0.5rem / 0.5rem 1rem 0.4rem 1.1rem;
  background: var(--paper);
  color: var(--ink);
  font-weight: bold;

  &:hover { background: var(--wash); }
  &[aria-pressed="true"] { background: var(--ink); color: var(--paper); }
}

.toasts { --toasts-inset: 1rem 1rem auto auto; }

.panel > footer { display: flex; justify-content: space-between; gap: 0.5rem; }
.panel > footer button { color: var(--ink); font-size: 0.9rem; text-decoration: underline; }

.pennant { flex: none; width: 0.7rem; }
.goals { margin: 0.3rem 0 0; padding: 0; list-style: none; font-size: var(--goals-size, 0.98rem); line-height: 1.35; }
.goals li { position: relative; display: flex; align-items: center; gap: 0.5rem; margin: 0; }
.goals .pennant { width: 0.9rem; }

/* On a small laptop the panel closes up, to keep the lever in view. */
@media (max-height: 46rem) and (width > 46rem) {
  .panel { --heaped-width: 3.4rem; --program-letter-height: 1.6rem; --goals-size: 0.88rem; gap: 0.25rem; padding-block: 0.4rem; }

  /* A replay's river is shallower, and the commentary has to stay below the swimmers. */
  main:has(.deck) { --news-size: 0.88rem; }
}

/* In a narrower picture the countdown needs the whole top. */
@media (width < 79rem) {
  .replay-mark { --letter-height: 1.6rem; top: 5rem; }
}

/* A phone on its side has little picture left above a replay's controls. */
@media (max-height: 30rem) {
  .replay-mark { top: 3.2rem; }
}

/* On a phone the picture stays at the top, and the panel scrolls beneath it. */
@media (max-width: 46rem), (orientation: portrait) {
  /* The padding keeps a control that gets the focus from staying under the picture. */
  html { --scene-height: min(85vw, 55dvh); scroll-padding-top: calc(var(--scene-height) + 0.5rem); }
  main { display: block; height: auto; }
  .stage { position: sticky; top: 0; z-index: 2; background: var(--paper); }
  .scene { height: var(--scene-height); }
  .stage:has(.results) { position: relative; }
  main:has(.results) :is(#heap, .team-sheet) { display: none; }
  .title { --letter-height: min(6.4vw, 4.2dvh); top: 2%; }
  .title p { margin-top: 0.1rem; font-size: 0.8rem; }
  .replay-mark { top: 3.2rem; right: 0.5rem; }
  .panel { max-width: 30rem; margin-inline: auto; overflow: visible; }
  .program, .panel > footer { order: 1; }
  .panel > footer button { min-height: 2.75rem; }
  main:has(.deck) .controls { order: -1; }
}

@media (prefers-reduced-motion: reduce) {
  .confetti path { display: none; }
}
