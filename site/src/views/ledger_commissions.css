.caller { display: flex; gap: 0.6rem; align-items: center }
.caller :global(.head) { width: 2.3rem }
.sentence { white-space: normal; overflow-wrap: anywhere }
