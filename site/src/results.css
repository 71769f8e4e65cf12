.results {
  --letter-height: min(11vh, 8vw);
  position: absolute;
  inset: 3.5% 1rem auto;
  display: grid;
  gap: 0.5rem;
  max-width: 40rem;
  margin-inline: auto;
  border-radius: 2rem;
  background: var(--paper);
  box-shadow: 0 0 1rem 0.6rem var(--paper);
  text-align: center;
}

.results p { font-size: 1.25rem; line-height: 1.3; text-wrap: balance; }
.results .longest-chain { font-size: 1rem; font-style: italic; }
.results .goals { display: flex; flex-wrap: wrap; justify-content: center; gap: 0 1.2rem; font-weight: bold; }
.results .goals:empty { display: none; }

/* On a phone the card goes under the picture. */
@media (max-width: 46rem), (orientation: portrait) {
  .results { position: static; margin: 0.5rem 1rem; box-shadow: none; }
  .results p { font-size: 1.05rem; }
}
