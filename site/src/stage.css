.scene { position: relative; display: block; width: 100%; height: 100%; touch-action: none; -webkit-tap-highlight-color: transparent; }
.replay-mark { --letter-height: 2.8rem; position: absolute; top: 0.9rem; right: 1.2rem; margin: 0; rotate: 4deg; }

/* In a narrower picture the countdown needs the whole top. */
@media (width < 79rem) {
  .replay-mark { --letter-height: 1.6rem; top: 5rem; }
}

/* A phone on its side has little picture left above a replay's controls. */
@media (max-height: 30rem) {
  .replay-mark { top: 3.2rem; }
}

/* On a phone, app.css gives the picture its height. */
@media (max-width: 46rem), (orientation: portrait) {
  .scene { height: var(--scene-height); }
  .replay-mark { top: 3.2rem; right: 0.5rem; }
}
