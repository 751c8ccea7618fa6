.titled, form { display: inline-flex; flex-flow: row nowrap; gap: 0.3rem; align-items: center; max-width: 100% }
form input { min-width: 0 }
form button { flex: none }
#name-taken { margin-block: 0.2rem; color: var(--madder); font-size: 0.9rem; line-height: 1.2 }
h2 { font-size: 1.55rem; font-style: italic; font-weight: 400; line-height: 1.2; overflow-wrap: anywhere }

@media (width < 960px), (height < 700px) {
  h2 { font-size: 1.25rem }
}
