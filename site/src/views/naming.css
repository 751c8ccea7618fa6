.titled, form { display: inline-flex; flex-flow: row nowrap; gap: 0.3rem; align-items: center; max-width: 100% }
form input { min-width: 0 }
form button { flex: none }
h2 { font-size: 1.55rem; font-style: italic; font-weight: 400; line-height: 1.2; overflow-wrap: anywhere }

@media (width < 960px), (height < 700px) {
  h2 { font-size: 1.25rem }
}
