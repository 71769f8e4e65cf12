main {
  display: grid;
  grid-template-columns: minmax(0, 1fr) 23rem;
  grid-template-rows: minmax(0, 1fr) auto;
  height: 100dvh;
}

.stage { position: relative; overflow: hidden; min-height: 0; user-select: none; }

/* Two lines of letters and the sentence have to fit above the Puffin's funnel, which is 25vh down. */
.title { --letter-height: min(8.6vh, 6vw, 10.5vh - 1.35rem); position: absolute; inset: 3.5% 1rem auto; text-align: center; pointer-events: none; transition: opacity 0.4s; }
.title h1 { rotate: -2deg; }
.title p { margin-top: 0.6rem; color: var(--ink); font-size: 1.2rem; font-style: italic; }
.title.faded { opacity: 0; }

/* The later boats need the sky for their funnels. */
.title.compact { --letter-height: min(4.6vh, 3.4vw); top: 1.5%; }
.title.compact h1 { display: flex; justify-content: center; gap: 0.3rem; rotate: none; }
.title.compact :global(.lettering) { margin: 0; }
.title.compact p { display: none; }

/* Words for screen readers are placed absolutely. They have to scroll with the panel, or they would
   hang below the window, and the whole page would scroll to them. */
.panel { position: relative; grid-area: 1 / 2 / 3; display: flex; flex-direction: column; justify-content: space-between; gap: 0.6rem; padding: 0.8rem 1.1rem; overflow: hidden auto; }
.panel > footer { display: flex; justify-content: space-between; gap: 0.5rem; }
.panel > footer button { color: var(--ink); font-size: 0.9rem; text-decoration: underline; }

/* On a small laptop the panel closes up, to keep the lever in view. */
@media (max-height: 46rem) and (width > 46rem) {
  .panel { --heaped-width: 3.4rem; --program-letter-height: 1.6rem; --goals-size: 0.88rem; gap: 0.25rem; padding-block: 0.4rem; }

  /* A replay's river is shallower, and the commentary has to stay below the swimmers. */
  main:global(:has(.deck)) { --news-size: 0.88rem; }
}

/* On a phone the picture stays at the top, and the panel scrolls beneath it. */
@media (max-width: 46rem), (orientation: portrait) {
  /* The padding keeps a control that gets the focus from staying under the picture. */
  :global(html) { --scene-height: min(85vw, 55dvh); scroll-padding-top: calc(var(--scene-height) + 0.5rem); }
  main { display: block; height: auto; }
  .stage { position: sticky; top: 0; z-index: 2; background: var(--paper); }
  .title { --letter-height: min(6.4vw, 4.2dvh); top: 2%; }
  .title p { margin-top: 0.1rem; font-size: 0.8rem; }
  .panel { max-width: 30rem; margin-inline: auto; overflow: visible; }
  .panel > :global(.program), .panel > footer { order: 1; }
  .panel > footer button { min-height: 2.75rem; }

  /* The results go under the picture, and scroll away with it. */
  .stage:global(:has(.results)) { position: relative; }
  main:global(:has(.results)) :global(:is(.heap, .team-sheet)) { display: none; }

  /* Take over goes next to the replay's other controls. */
  main:global(:has(.deck)) :global(.controls) { order: -1; }
}
