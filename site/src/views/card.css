.tulip-card {
  position: relative;
  display: grid;
  gap: 0.6rem;
  padding: 1rem 1.2rem 0;
  overflow: auto;
  container-type: scroll-state;
  outline: 1px solid var(--rule);
  outline-offset: -6px;
}
.close { position: absolute; top: 0.5rem; right: 0.5rem; z-index: 1 }

/* The portrait gives way to the commissions above the card, and to the buyers on it. */
.portrait { position: relative; height: clamp(6rem, 100vh - 31rem - var(--commission-rows) * 3.3rem - var(--buyer-rows) * 2.7rem, 22rem) }
.portrait :global(.plant) { width: 100%; height: 100% }
.portrait :global(.bulb) { position: absolute; right: 0; bottom: 0; width: 27% }

.heading { text-align: center }

.scale { display: grid; grid-template-columns: 4.3rem 1fr; gap: 0.5rem; align-items: center; padding-bottom: 0.9rem; white-space: nowrap }
.beam { position: relative; height: 0.55rem; border: 1px solid var(--faded-ink); background: var(--desk) }
.load { height: 100%; background: var(--leaf) }
.load.sick { background: var(--madder) }
.tick { position: absolute; top: -4px; padding: 12px 3px 0; border-left: 1px solid var(--ink); color: var(--faded-ink); font-size: 0.75rem; line-height: 1.2 }
.tick:first-of-type { border-right: 1px solid var(--ink); border-left: 0; translate: -100% }

dl { display: grid; grid-template-columns: 4.3rem 1fr; gap: 0.3rem 0.5rem; font-size: 0.95rem; line-height: 1.3 }
dt { color: var(--faded-ink); font-variant: small-caps }

/* The buttons stay in sight if the card scrolls. They cover the foot of its frame, so they redraw it. */
.choices {
  position: sticky;
  bottom: 0;
  display: flex;
  flex-wrap: wrap;
  gap: 0.4rem;
  padding-block: 0.6rem 0.85rem;
  border-top: 1px solid var(--rule);
  border-bottom: 4px solid var(--paper);
  background: var(--paper);
  box-shadow: inset 0 -1px var(--rule);
}

/* This shows only while the buttons cover some of the card's lines. */
.more {
  position: absolute;
  top: -0.6rem;
  right: 0;
  display: flex;
  gap: 0.2em;
  align-items: center;
  padding-inline: 0.6em;
  border-radius: 1em;
  background: var(--ink);
  color: var(--paper);
  font-size: 0.8rem;
  line-height: 1.2rem;
  visibility: hidden;
}
@container scroll-state(scrollable: bottom) {
  .more { visibility: visible }
}

@media (height < 560px) {
  .choices { position: static }
  .more { display: none }
}
.choices p { width: 100%; text-align: center }
#light-daughter { color: var(--madder) }
.choices [aria-pressed=true] { box-shadow: inset 0 0 0 2px var(--madder) }
.choices button { flex: 1 1 auto }
.choices .delivery { width: 100%; padding-inline: 0.4rem; white-space: normal }

/* Where room is short, the portrait goes beside the name. */
@media (width < 960px), (height < 700px) {
  .tulip-card { grid-template-columns: 5.5rem minmax(0, 1fr); gap: 0.25rem 0.6rem; padding: 0.7rem 0.8rem 0 }
  .portrait { grid-row: span 2; height: 6.2rem }
  .portrait :global(.bulb) { display: none }
  .heading { padding-right: 2rem; text-align: start }
  dl, .choices { grid-column: 1 / -1; font-size: 0.88rem }
  .choices { padding-bottom: 0.45rem }
}

/* On a narrow screen the card lies over the foot of the page, and leaves the beds in reach. */
@media (width < 960px) {
  .tulip-card { position: fixed; inset: auto 0 0; z-index: 2; max-height: 50dvh; box-shadow: 0 -4px 18px #0005 }
}
