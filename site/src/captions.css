.countdown, .news { position: absolute; pointer-events: none; }
.countdown { top: 1rem; left: 1.4rem; line-height: 1.25; }
.countdown strong { font-size: 1.45rem; font-variant-numeric: tabular-nums; }
.countdown p { font-style: italic; }

/* The commentary is written in white on the river. */
.news { inset: auto 0 1.2%; display: grid; justify-items: center; color: var(--paper); font-size: var(--news-size, 1em); line-height: 1.3; }
.news p { background: var(--ink); padding: 0 0.7rem; border-radius: 1rem; font-style: italic; }
.news p:not(:last-child) { color: #b9b5b0; }

/* A phone on its side has little picture left above a replay's controls. */
@media (max-height: 30rem) {
  :global(main:has(.deck)) {
    .countdown { top: 0.3rem; left: 0.6rem; }
    .countdown, .countdown strong, .news { font-size: 0.8rem; }
    .news p:not(:last-child, .fresh-pop) { display: none; }
  }
}

/* A phone has room for one line of commentary. */
@media (max-width: 46rem), (orientation: portrait) {
  .countdown { top: 0.3rem; left: 0.6rem; font-size: 0.8rem; }
  .countdown strong { font-size: 0.95rem; }
  .news { font-size: 0.8rem; }
  .news p:not(:last-child, .fresh-pop) { display: none; }
}
