.in-hand { position: fixed; z-index: 3; width: 6rem; filter: drop-shadow(0 8px 6px #0008); pointer-events: none; translate: -50% -60% }
