.named { display: flex; gap: 0.6rem; align-items: center; font-style: italic; line-height: 1.15 }
.named :global(.head) { flex: none; width: 2.3rem }
.named small { display: block; color: var(--madder); font-style: normal }
