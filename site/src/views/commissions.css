.board { padding-inline: 0.4rem; outline: none }
.board > h2 { margin-inline: 0.4rem }
ul { display: grid; gap: 0.25rem; padding: 0; list-style: none }
li { display: grid; grid-template-columns: 2.3rem minmax(0, 1fr); gap: 0.2rem 0.4rem; align-items: center; margin: 0; padding-inline: 0.25rem }

.inked :global(.flower) { --color: #857763; --deep: #5d5140 }

.terms { display: flex; flex-wrap: wrap; gap: 0 0.4rem; align-items: baseline; justify-content: space-between; font-size: 0.88rem; line-height: 1.2 }
.terms > span { width: 100% }
small { color: var(--faded-ink); font-size: 0.8rem; font-style: italic; line-height: 1.15 }
.due { color: var(--madder); font-weight: 700 }

.offer { padding-block: 0.25rem; border-radius: var(--radius); outline: 1px dashed #a98a45; background: var(--muted) }
.answer { grid-column: 2; display: flex; gap: 0.4rem; align-items: center; justify-content: space-between }
.answer button { flex: none }

/* It lies over the skyline, so the beds stay put when it comes and goes. */
#caller-notice { position: absolute; bottom: -0.5rem; left: 0.6rem; background: var(--gold); box-shadow: 0 1px 3px #0007; color: var(--ink); font-weight: 700 }
@media (width >= 960px) {
  #caller-notice { display: none }
}
