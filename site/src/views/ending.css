.reckoning { width: min(42rem, 100% - 1.5rem); max-width: none; text-align: center }
h2 { margin-block: 0.2rem 0.4rem; font-size: 1.9rem; font-style: italic; font-weight: 400 }
footer { justify-content: center; margin-top: 0.8rem }

/* A plate widens to hold its longest word, which is split only if the whole dialog is too narrow. */
.finest { display: flex; flex-wrap: wrap; gap: 0.6rem; margin-block: 1rem }
.finest :global(.face) { flex: 1 1 0; max-width: 100%; height: auto }
.finest :global(.title) { overflow-wrap: break-word }
.finest :global(.plant) { max-width: 10.5rem; margin-inline: auto }

/* On a phone each plate is a row, with the painting on the left and the stamp above the title. */
@media (width < 560px) {
  .finest :global(.face) { display: flex; flex: 1 1 100%; flex-wrap: wrap; column-gap: 0.7rem; padding: 0.8rem 0.9rem; text-align: start }
  .finest :global(.plant) { flex: none; width: 3.4rem; margin: 0 }
  .finest :global(.caption) { flex: 1 1 0; max-width: 100%; padding-top: 1rem }
  .finest :global(.lost) { left: 5rem }

  /* The buttons stay in sight, or the one that has the focus would scroll the fortune away. */
  .reckoning { padding: 1rem 1rem 0 }
  footer { position: sticky; bottom: 0; margin-inline: -1rem; padding: 0.6rem 0.3rem; border-top: 1px solid var(--rule); background: var(--paper) }
}
