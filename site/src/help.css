.guide {
  --letter-height: 2.4rem;
  width: min(58rem, 94vw);
  max-width: none;
  border: 3px solid var(--ink);
  border-radius: 2rem 0.6rem 1.6rem 0.8rem / 0.8rem 1.8rem 0.6rem 2rem;
}

header { display: flex; justify-content: space-between; align-items: center; gap: 1rem; }
ul { display: grid; grid-template-columns: repeat(auto-fill, minmax(16rem, 1fr)); gap: 0.7rem 1.2rem; margin: 0.8rem 0; padding: 0; }
li { display: grid; grid-template-columns: 4.2rem 1fr; align-items: center; gap: 0.6rem; margin: 0; font-size: 0.95rem; line-height: 1.25; }

.guide :global(dl) { display: flex; flex-wrap: wrap; gap: 0.2rem 1.6rem; font-size: 0.95rem; }
.guide :global(dl > div) { gap: 0.5rem; border: 0; }
