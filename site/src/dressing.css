.piece { position: relative; padding: 2px; cursor: grab; touch-action: none; border-radius: var(--blob); }
.piece:disabled { cursor: default; }
.piece[aria-pressed="true"] { background: var(--wash); box-shadow: 0 0 0 2.5px var(--ink); }

/* Nothing can be picked up in a replay, but the pieces are as plain to see as they were. */
:global(:where(main:has(.deck))) .piece:disabled { opacity: 1; }

/* The rows fill from the bottom, so that the pieces pile up. */
.heap {
  display: flex;
  flex-wrap: wrap-reverse;
  justify-content: center;
  align-content: flex-start;
  padding: 0 0.2rem 0.2rem;
  border-bottom: 4px solid var(--ink);
  border-radius: 40% 40% 30% 8% / 90% 90% 4% 3%;
}

.heap:not(:has(> :nth-child(8))) { padding-inline: 8%; }
.heap.inviting { background: var(--wash); }
.heap .piece { width: var(--heaped-width, 4.05rem); rotate: -7deg; transition: scale 0.12s; }
.heap .piece:nth-child(even) { rotate: 8deg; }
.heap .piece:not(.gone, :disabled):hover { scale: 1.1; }
.heap .gone { opacity: 0.28; }

.heap span {
  position: absolute;
  right: 0;
  bottom: 0;
  padding: 0 0.15rem;
  border-radius: 0.5rem;
  background: var(--paper);
  font-size: 0.9rem;
  font-weight: bold;
  line-height: 1.1;
}

.team-sheet { display: grid; grid-template-columns: repeat(7, minmax(0, 1fr)); gap: 3px; }
.team-sheet > div { display: grid; justify-items: center; gap: 3px; border-radius: 0.8rem; }
.team-sheet .aimed { background: var(--wash); }
.team-sheet small { margin-top: -3px; color: var(--ink); font-size: 0.85rem; line-height: 1; }

.square { width: 100%; min-height: 0; aspect-ratio: 1; border: 1.5px dotted #9b9793; }
.square.inviting { border: 1.5px solid var(--ink); }

.glass, .target { fill: transparent; }
.grabbable { cursor: grab; }
.target.aimed > :first-child { fill: rgb(20 18 16 / 0.1); }

@media (hover: hover) {
  .target.hovered > :first-child { fill: rgb(20 18 16 / 0.06); }
}

.hint { min-height: 3.75em; font-size: 0.95rem; font-style: italic; line-height: 1.25; text-align: center; }

.dragged {
  position: fixed;
  z-index: 5;
  width: 5rem;
  translate: -50% -60%;
  rotate: -8deg;
  pointer-events: none;
  filter: drop-shadow(0 0 2px var(--paper)) drop-shadow(0 0 2px var(--paper));
}
