.deck { display: flex; flex-wrap: wrap; align-items: center; gap: 0.1rem 1rem; padding: 0.3rem 1.1rem 0.5rem; }
.deck > :global(.timeline), .happenings { flex-basis: 100%; }

/* The words are on top, so that a long moment can't move a button from under the pointer. */
.happenings { min-height: 1.25em; max-height: 7.5em; overflow-y: auto; font-style: italic; line-height: 1.25; text-align: center; }

.reading { display: flex; flex: 1; align-items: center; gap: 1rem; }
.time { min-width: 7.5rem; font-style: italic; white-space: nowrap; }
.time strong { font-size: 1.45rem; font-style: normal; font-variant-numeric: tabular-nums; }

.buttons { display: flex; flex-wrap: wrap; gap: 0.4rem; }
.play { min-width: 5.2rem; }

/* On a phone the deck hangs from the picture, so there the words go last. */
@media (max-width: 46rem), (orientation: portrait) {
  .deck { max-width: 30rem; margin-inline: auto; padding-bottom: 0; }
  .happenings { order: 1; min-height: 2.5em; margin-top: 0.3rem; font-size: 0.95rem; }
  .reading { flex-basis: 100%; justify-content: space-between; gap: 0; }
  .buttons { flex-basis: 100%; gap: 0.25rem; }
  .buttons button { flex: auto; padding-inline: 0.2rem; font-size: 0.9rem; }
  .play { min-width: 3.8rem; }
}
