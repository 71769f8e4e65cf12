.program { --letter-height: var(--program-letter-height, 1.9rem); }
.program :global([role="tablist"]) { display: grid; grid-template-columns: repeat(6, minmax(0, 1fr)); gap: 2px; border: 0; box-shadow: none; overflow: visible; }
.program :global([role="tab"]) { position: relative; display: grid; gap: 1px; height: auto; padding: 0.25rem 0.35rem; border: 0; border-radius: var(--blob); box-shadow: none; opacity: 0.6; }
.program :global([role="tab"]:is(:hover, [aria-selected="true"])) { background: var(--wash); opacity: 1; }
.program :global([role="tabpanel"]) { margin: 0; padding: 0.5rem 0 0; }

.bunting { display: flex; justify-content: center; }
.description { font-size: 0.95rem; font-style: italic; text-align: center; }
