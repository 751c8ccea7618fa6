.daybook { display: grid; gap: 0.6rem }
ul { display: grid; gap: 0.2rem; padding: 0; list-style: none }
li { margin: 0; line-height: 1.25 }
.aside { line-height: 1.25 }

#first-step { padding-bottom: 0.4rem; font-size: 0.95rem; line-height: 1.25 }
@media (width >= 960px) {
  #first-step { display: none }
}

.letter { outline: none; display: grid; gap: 0.5rem; padding: 1rem 1.2rem; font-size: 1.03rem; font-style: italic; line-height: 1.35 }
.letter p:first-child { color: var(--madder); font-size: 1.3rem }
.signature { text-align: end }
.letter .aside { padding-top: 0.5rem; border-top: 1px solid var(--rule); color: var(--ink); font-style: normal; font-weight: 700; text-align: center }

.news li { display: flex; gap: 0.6rem; align-items: center; margin-bottom: 0.25rem; padding-bottom: 0.4rem; border-bottom: 1px dotted var(--rule); font-size: 0.95rem; overflow-wrap: anywhere }
.news :global(.head) { flex: none; width: 3rem }

.ambitions li { display: flex; gap: 0.5rem; font-size: 0.95rem }
.ambitions :global(svg) { flex: none; margin-top: 0.15em; color: var(--rule) }
.ambitions small { display: block; margin-bottom: 0.15rem; color: var(--madder); font-size: 0.88rem; font-style: italic }
.met { color: var(--faded-ink) }
.met :global(svg) { color: var(--leaf) }
#prospect { margin-top: 0.5rem; padding-top: 0.4rem; border-top: 1px solid var(--rule); font-size: 0.92rem; line-height: 1.25 }
