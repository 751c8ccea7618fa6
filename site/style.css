@import "stet/look";

@palette { color: #9a1f35; gray: warm }

/* The page is ink on paper, like a florist's album, so it has no dark mode. */
:root {
  --ink: #2e2219;
  --faded-ink: #6b5a47;
  --paper: #fbf5e4;
  --desk: #efe4ca;
  --rule: #cdbb97;
  --madder: #9a1f35;
  --gold: #e5c069;
  --leaf: #3f6636;
  --plot-height: clamp(6.6rem, (100vh - 28.5rem) / 3, 11rem);
  --radius: 5px;
  --font-size: 16px;
  --font-sans: "Iowan Old Style", "Palatino Linotype", Palatino, Georgia, "Liberation Serif", serif;
  --font-heading: var(--font-sans);
}

h1, h2, h3, p, ul, ol, dl, dd, figure { margin: 0 }

.game {
  --popover: var(--paper);
  --card: var(--paper);
  --background: var(--paper);
  --muted: #f4ebd3;
  --secondary: #eadcba;
  --accent: #dfcea5;
  --border: var(--rule);
  min-height: 100dvh;
  background: var(--desk);
  color: var(--ink);
}

.masthead {
  display: flex;
  flex-wrap: wrap;
  gap: 0.2rem 1.5rem;
  align-items: center;
  padding: 0.45rem max(1rem, 50% - 44rem);
  border-bottom: 3px double #a98a45;
  background: #241a15;
  color: var(--paper);
}
.masthead h1 { font-size: 1.6rem; font-style: italic; font-weight: 400; letter-spacing: 0 }
.masthead [role=tablist] { margin: 0; border: 0; box-shadow: none }
.masthead [role=tab] { color: #d8c9a8; font-size: 1.05rem; font-variant: small-caps; letter-spacing: 0.04em }
.masthead [role=tab][aria-selected=true] { box-shadow: inset 0 -2px var(--gold); color: var(--gold) }
.masthead .ghost { color: #d8c9a8 }
.masthead .ghost:hover { background: #ffffff18 }
.masthead .ghost:disabled { opacity: 0.4 }
.purse { margin-inline-start: auto; font-variant: small-caps }
.purse b { color: var(--gold); font-size: 1.4rem; font-variant: normal }

/* Notices go over the skyline, where they are out of the way of the card's buttons. */
.toasts { --toasts-inset: 4.5rem auto auto 30%; width: 19rem }

/* A question may list many bulbs, so its buttons stay in sight while it scrolls. */
dialog.confirm { padding-bottom: 0 }
dialog.confirm p { overflow-wrap: anywhere; white-space: pre-line }
.confirm-buttons { position: sticky; bottom: 0; padding-block: 0.5rem 1.5rem; margin-top: 1rem; background: var(--paper) }

main { max-width: 90rem; margin-inline: auto; padding: 0.8rem 1rem }
#refused { margin-bottom: 0.8rem }

.garden { display: grid; grid-template-columns: minmax(0, 1fr) 22rem; gap: 0.8rem; align-items: start }
.outdoors, .indoors { display: grid; grid-template-columns: minmax(0, 1fr); gap: 0.6rem }
.shed { display: grid; grid-template-columns: minmax(0, 1fr) 21rem; gap: 0.6rem }

/* The commissions and the card stay in sight together. In a short window, the card scrolls. */
@media (width >= 960px) and (height >= 560px) {
  .indoors:has(#card) { position: sticky; top: 0.8rem; display: flex; flex-direction: column; max-height: calc(100dvh - 1.6rem) }
}

[role=tabpanel] { margin: 0; padding: 0 }

.panel { padding: 0.4rem 0.8rem 0.6rem; border: 1px solid var(--rule); border-radius: var(--radius); background: var(--paper) }
.panel > h2 { margin-bottom: 0.3rem; font-size: 1rem; font-variant: small-caps; letter-spacing: 0.04em }
.aside { color: var(--faded-ink); font-size: 0.92rem; font-style: italic }

/* The words beside an icon. Where there's no room, `--hide-words: ;` leaves them to screen readers.
   Anywhere else that variable has no value, which turns these lines off. */
.words {
  position: var(--hide-words) absolute;
  clip-path: var(--hide-words) inset(50%);
  width: var(--hide-words) 1px;
  overflow: var(--hide-words) hidden;
}

@media (width < 960px) {
  main { padding: 0.5rem }
  .garden { grid-template-columns: minmax(0, 1fr) }
  .garden:has(#card) { padding-bottom: 50dvh }
  /* Whatever gets the focus is scrolled clear of the card. */
  .garden:has(#card) :is(.outdoors, #commissions) button { scroll-margin-bottom: 50dvh }
  .masthead { column-gap: 0.8rem }
  .masthead .ghost { padding-inline: 0.5rem }
}

@media (width < 640px) {
  :root { --plot-height: 5.6rem }
  .shed { grid-template-columns: minmax(0, 1fr) }
  /* The title and the purse have a row of their own, so a full purse takes no room from the tabs. */
  .masthead { gap: 0; padding: 0.3rem 0.7rem }
  .masthead::before { content: ""; order: -1; width: 100% }
  .masthead h1 { order: -2; font-size: 1.35rem }
  .purse { order: -2; white-space: nowrap }
  .masthead [role=tablist] { flex: 1 1 0; gap: 0 clamp(0.6rem, 10vw - 1.2rem, 1.25rem); min-width: max-content }
  .masthead .words { --hide-words: ; }
  .toasts { --toasts-inset: 0.3rem auto auto 0.3rem; width: 15rem }
}
