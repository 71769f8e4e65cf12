.deck { display: grid; gap: 0.2rem; padding: 0.4rem 1.1rem 0.5rem; }
.buttons { display: flex; align-items: center; gap: 0.4rem; }
.play { min-width: 5.2rem; }

.time { min-width: 7.5rem; font-style: italic; white-space: nowrap; }
.time strong { font-size: 1.45rem; font-style: normal; font-variant-numeric: tabular-nums; }
