.controls { display: flex; flex: none; justify-content: center; align-items: center; gap: 0.5rem; min-height: 4.2rem; outline: none; }

/* These are stacked, to leave the big button its room. */
.lesser { display: grid; flex: none; gap: 0.2rem; }

@media (pointer: fine) {
  .lesser button { min-height: 2rem; padding-block: 0; }
}

.big { display: grid; flex: 1; place-items: center; max-width: 21rem; padding: 0; background: none; color: var(--paper); }
.big > * { grid-area: 1 / 1; }
.big span { --letter-height: 1.75rem; }
.big:enabled:hover span { scale: 1.04; }
.beside-lever { margin-left: 2.4rem; }
.swipe { width: 100%; height: auto; }

.lever-arm { transform-origin: 38px 50px; rotate: -25deg; transition: rotate 0.2s; }
.big:hover .lever-arm { rotate: 0deg; }
.big:active .lever-arm { rotate: 40deg; }
