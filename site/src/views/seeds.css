.pollen { width: min(36rem, 100% - 1.5rem); max-width: none }
.pollen h2 { font-size: 1.4rem; font-style: italic; font-weight: 400; overflow-wrap: anywhere }
.pollen p { margin-top: 0.5rem }
.pollen .late { color: var(--madder) }

.fathers { display: grid; grid-template-columns: repeat(auto-fill, minmax(5.6rem, 1fr)); gap: 0.4rem; margin-block: 0.8rem }
.father { display: grid; grid-template-columns: 100%; align-content: start; gap: 0.2rem; padding: 0.5rem; border: 1px solid var(--rule); font-size: 0.9rem; font-style: italic; text-align: center; overflow-wrap: anywhere }
.father:hover { background: var(--secondary) }

.trays { display: grid; grid-template-columns: repeat(3, minmax(0, 1fr)); gap: 0.4rem; padding: 0; list-style: none }
.trays li { display: grid; align-content: start; justify-items: center; margin: 0; font-size: 0.8rem; line-height: 1.2; text-align: center }
.trays span { font-size: inherit; font-style: italic; overflow-wrap: anywhere }
.trays svg { width: 4.6rem; margin-bottom: 2px }
.sprout { fill: #6f9458; stroke: #35503a; stroke-width: 0.6 }
.earth { fill: #57402f }
.pan { fill: #b96f48; stroke: #6d3c24; stroke-width: 0.7 }
