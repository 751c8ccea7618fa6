.reckoning { width: min(42rem, 100% - 1.5rem); max-width: none; text-align: center }
h2 { margin-block: 0.2rem 0.4rem; font-size: 1.9rem; font-style: italic; font-weight: 400 }
.finest { display: grid; grid-template-columns: repeat(3, minmax(0, 1fr)); gap: 0.6rem; margin-block: 1rem }
footer { justify-content: center; margin-top: 0.8rem }
