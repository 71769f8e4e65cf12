.timeline { --thumb: 1.2rem; position: relative; height: 2.6rem; }

/* The middle of the thumb stops half its width short of each end. */
.marks { position: absolute; left: calc(var(--thumb) / 2); width: calc(100% - var(--thumb)); height: 100%; }
svg { overflow: visible; }

input { position: relative; display: block; width: 100%; height: 100%; margin: 0; padding: 0; appearance: none; background: none; cursor: ew-resize; touch-action: none; }
input::-webkit-slider-runnable-track { height: auto; background: none; }
input:focus-visible { outline: 2px dotted var(--faint); outline-offset: -2px; }
input::-moz-range-track { background: none; }
input::-moz-range-progress { background: none; }
input::-webkit-slider-thumb { appearance: none; outline: none; box-sizing: border-box; width: var(--thumb); height: var(--thumb); margin: 0; border: 2px solid var(--ink); border-radius: 50% 42% 54% 44%; background: var(--ink); box-shadow: inset 0 0 0 3px var(--paper); }
input::-moz-range-thumb { box-sizing: border-box; width: var(--thumb); height: var(--thumb); border: 2px solid var(--ink); border-radius: 50% 42% 54% 44%; background: var(--ink); box-shadow: inset 0 0 0 3px var(--paper); }

.legend { display: flex; gap: 0.5rem; color: var(--faint); font-size: 0.8rem; font-style: italic; }
.legend span { display: flex; align-items: center; }
.legend svg { height: 1.6rem; margin-right: 0.15rem; }
.legend .reaction { translate: 0 25%; }
.legend .swap { translate: 0 -25%; }
.legend .outcome { margin-right: 0.55rem; }
