.deck { display: flex; flex-wrap: wrap; align-items: center; gap: 0.1rem 1rem; padding: 0.3rem 1.1rem 0.5rem; }
.deck > :global(.timeline), .happenings { flex-basis: 100%; }

/* The words are on top, so that a long moment can't move a button from under the pointer. */
.happenings { min-height: 2.5em; max-height: min(7.5em, 14dvh); overflow-y: auto; font-size: 0.95rem; font-style: italic; line-height: 1.25; text-align: center; }

.reading { display: flex; flex: 1; align-items: center; gap: 1rem; }
.time { min-width: 7.5rem; font-style: italic; white-space: nowrap; }
.time strong { font-size: 1.45rem; font-style: normal; font-variant-numeric: tabular-nums; }

.buttons { display: flex; gap: 0.4rem; }
.play { min-width: 5.2rem; }

/* The buttons get a row to themselves. */
@media (max-width: 72rem), (orientation: portrait) {
  .reading { flex-basis: 100%; justify-content: space-between; gap: 0; }
  .time { min-width: 0; font-size: 0.9rem; }
  .buttons { flex-basis: 100%; gap: 0.25rem; }
  .buttons button { flex: auto; padding-inline: 0.2rem; font-size: 0.9rem; }
  .buttons .play { flex: 1 0 3.2rem; min-width: 0; }
}

/* On a phone the deck hangs from the picture, so there the words go last. */
@media (max-width: 46rem), (orientation: portrait) {
  .deck { max-width: 30rem; margin-inline: auto; padding-bottom: 0; }
  .happenings { order: 1; max-height: 7.5em; margin-top: 0.3rem; }
}
