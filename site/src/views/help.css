.help { width: min(44rem, 100% - 1.5rem); max-width: none }
h2 { outline: none; font-size: 1.8rem; font-style: italic; font-weight: 400 }
dl { display: grid; grid-template-columns: auto 1fr; gap: 0.4rem 1rem; margin-block: 0.6rem; line-height: 1.3 }
dt { color: var(--madder); font-variant: small-caps }
.guide { display: grid; grid-template-columns: repeat(6, minmax(0, 1fr)); gap: 0.5rem; padding: 0; list-style: none }
.guide li { margin: 0; font-size: 0.88rem; line-height: 1.2; text-align: center }
.guide :global(.head) { width: min(4.2rem, 100%); margin-inline: auto }
footer { margin-top: 1rem }
