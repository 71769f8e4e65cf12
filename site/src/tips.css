/* A tip that's beside its own piece would cover another. So it goes above the whole heap, or else
   under the team sheet's squares, or else on the river. The widget draws the tip and other views
   draw its anchors, so every selector here is global. */
:global(.advice) { pointer-events: none; }
:global(main:has(.dragged) .advice) { display: none; }

:global(.heap) { anchor-name: --heap; }
:global(.stage) { anchor-name: --picture; }

/* Dev's suit is the middle square of the lower row, so a tip under it is centered and clear of every
   square. One under the whole sheet would start below the numbers and names, and need more room. */
:global(#square-3-suit) { anchor-name: --squares; }

@position-try --under-squares { position-anchor: --squares; position-area: bottom; }
@position-try --on-river { position-anchor: --picture; position-area: center; align-self: end; }

/* The widget sets its own place inline, which only !important overrides. */
@supports (position-area: top) {
  :global(.advice) {
    inset: 0 !important;
    margin-block: 0.5rem !important;
    position-anchor: --heap;
    position-area: top;
    position-try-fallbacks: --under-squares, --on-river;
    position-visibility: always;
  }
}

/* On a phone, the picture is just above the heap. */
@media (max-width: 46rem), (orientation: portrait) {
  :global(.advice) { position-anchor: --squares; position-area: bottom; position-try-fallbacks: --on-river; }
  :global(.advice [role="tooltip"]) { max-width: none; font-size: 0.85rem; }
}
