.wanted {
  display: inline-flex;
  gap: 0.15em;
  align-items: center;
  padding: 0.1em 0.35em;
  border-radius: 1em;
  background: var(--gold);
  box-shadow: 0 1px 2px #0007;
  color: var(--ink);
  font-size: 0.75rem;
  font-weight: 700;
  line-height: 1.2;
  white-space: nowrap;
}
.wanted:not(.if-broken) :global(svg) { fill: currentColor }
.if-broken { outline: 1px dashed; outline-offset: -1px; background: var(--paper); color: var(--madder) }

/* In a plot it sits above the tag. A narrow plot has no room for the word "wanted". */
:global(.plot) .wanted { position: absolute; bottom: 1.65rem }
@media (width < 1200px) {
  :global(.plot) .if-broken .words { --hide-words: ; }
}
@media (width < 640px) {
  :global(.plot) .wanted { bottom: 2rem; gap: 0; padding: 0.2em; font-size: 0.68rem }
  :global(.plot) .words { --hide-words: ; }
  :global(.plot) .if-broken { font-size: 0.62rem }
}
@media (width < 390px) {
  :global(.plot) .if-broken :global(svg) { display: none }
}
