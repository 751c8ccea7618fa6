.plates { display: grid; grid-template-columns: repeat(auto-fill, minmax(min(12.5rem, 44%), 1fr)); gap: 1rem }
.plates .plate { transition: translate 0.2s, box-shadow 0.2s }
.plates .plate:hover { box-shadow: 0 6px 14px #3b211840; translate: 0 -3px }

.plate { display: block; padding: 0 }

/* The stamp and the number lie in the top margin, clear of the painting. */
.face {
  position: relative;
  height: 100%;
  padding: 2.3rem 1.1rem 0.9rem;
  outline: 1px solid #b79b62;
  outline-offset: -7px;
  background: radial-gradient(#fffaec 55%, #f3e7c8);
  box-shadow: 0 1px 4px #3b211840;
  line-height: 1.25;
  text-align: center;
}
.face, .caption, .title, .figures { display: block }
.number, .lost { position: absolute; top: 0.7rem; color: var(--faded-ink); font-size: 0.85rem; font-style: italic }
.number { right: 0.95rem }
.lost { left: 0.8rem; padding: 0 0.4em; border: 1px solid; color: var(--madder); font-style: normal; font-variant: small-caps; rotate: -8deg }
.title { margin-top: 0.5rem; font-size: 1.12rem; font-style: italic; overflow-wrap: anywhere }
.figures { color: var(--faded-ink); font-size: 0.9rem }
.figures b { color: var(--ink) }

.spread { width: min(56rem, 100% - 1.5rem); max-width: none }
.leaves { display: grid; grid-template-columns: 2fr 3fr; gap: 1.5rem }
.record { display: flex; flex-direction: column; gap: 0.4rem; min-width: 0; overflow-wrap: anywhere }
.record h2 { font-size: 1.8rem; font-style: italic; font-weight: 400 }
.record > button { align-self: end; margin-top: auto }

.blooms {
  display: grid;
  grid-template-columns: repeat(auto-fill, minmax(6rem, 1fr));
  gap: 0.6rem 0.4rem;
  max-height: 21rem;
  padding: 0.6rem 0;
  overflow: auto;
  border-top: 1px solid var(--rule);
  list-style: none;
}
.blooms li { display: grid; align-content: start; margin: 0; font-size: 0.85rem; line-height: 1.2; text-align: center }
.blooms b { color: var(--madder) }

@media (width < 640px) {
  .plates { gap: 0.6rem }
  .leaves { grid-template-columns: minmax(0, 1fr) }
  .leaves .plate { display: none }
}
