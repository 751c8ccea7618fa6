ul { display: grid; gap: 0.35rem; padding: 0; list-style: none }
.lot { display: grid; grid-template-columns: 2.9rem 1fr auto; gap: 0.5rem; align-items: center; margin: 0; font-size: 0.88rem; line-height: 1.15 }
.lot small { display: block; color: var(--faded-ink); font-size: 0.8rem; font-style: italic }
.lot button { min-width: 4.8rem }
