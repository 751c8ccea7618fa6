.book { --row-background: var(--paper) }
.book :global(:is(th, td)) { background: var(--paper) }
