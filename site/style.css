@import "stet/look";

@palette { color: #9a1f35; gray: warm }

/* The page is ink on paper, like a florist's album, so it has no dark mode. */
:root {
  --ink: #2e2219;
  --faded-ink: #6b5a47;
  --paper: #fbf5e4;
  --desk: #efe4ca;
  --rule: #cdbb97;
  --madder: #9a1f35;
  --gold: #e5c069;
  --leaf: #3f6636;
  --plot-height: clamp(6.6rem, (100vh - 27.5rem) / 3, 11rem);
  --radius: 5px;
  --font-size: 16px;
  --font-sans: "Iowan Old Style", "Palatino Linotype", Palatino, Georgia, "Liberation Serif", serif;
  --font-heading: var(--font-sans);
  background: var(--desk);
}

body { background: none }
.game { min-height: 100dvh; color: var(--ink); --popover: var(--paper); --card: var(--paper) }

.masthead {
  display: flex;
  flex-wrap: wrap;
  gap: 0.2rem 1.5rem;
  align-items: center;
  padding: 0.45rem max(1rem, 50% - 44rem);
  border-bottom: 3px double #a98a45;
  background: #241a15;
  color: var(--paper);
}
.masthead h1 { font-size: 1.6rem; font-style: italic; font-weight: 400; letter-spacing: 0 }
.purse { margin-inline-start: auto; font-variant: small-caps }
.purse b { color: var(--gold); font-size: 1.4rem; font-variant: normal }

main { max-width: 90rem; margin-inline: auto; padding: 0.8rem 1rem }
