.scene {
  --sky: #b9d3dc;
  --haze: #f6efd9;
  --distance: #9fb0b3;
  --foliage: #93ae82;
  --hedge: #4f7040;
  overflow: hidden;
  border: 1px solid var(--rule);
  border-radius: var(--radius);
}
.scene[data-season=autumn] {
  --sky: #e6b98a;
  --haze: #f8e7c6;
  --distance: #b59c8c;
  --foliage: #cc8a43;
  --hedge: #666b38;
}

.sky {
  position: relative;
  display: flex;
  align-items: start;
  justify-content: space-between;
  height: clamp(7rem, 9vw, 8.4rem);
  padding: 0.8rem 1.1rem;
  background: linear-gradient(var(--sky), var(--haze));
}
.sky h2, .sky button { position: relative }
.sky h2 { font-size: 1.9rem; font-style: italic; font-weight: 400; line-height: 1.2 }

/* The brick wall runs along the top of the gravel, and the canal along the bottom. */
.grounds {
  padding: 1.1rem 1rem 1.6rem;
  background:
    linear-gradient(#7d4634 3px, transparent 0) top / 100% 16px no-repeat,
    repeating-linear-gradient(90deg, #a8634a 0 22px, #d3b195 0 23px) 0 3px / 100% 6px no-repeat,
    repeating-linear-gradient(90deg, #9b5a44 0 11px, #d3b195 0 12px, #9b5a44 0 23px) 0 10px / 100% 6px no-repeat,
    linear-gradient(#8f8167 3px, #7fa3a8 0, #a3c0bf) bottom / 100% 14px no-repeat,
    radial-gradient(#c9b78f 1px, transparent 1.4px) 0 0 / 9px 7px,
    #e3d4b0;
}

.bed h3 { margin-block: 0.2rem 0.1rem; font-size: 0.85rem; font-variant: small-caps; letter-spacing: 0.04em }
.bed h3 small { font: italic 0.8rem var(--font-sans); letter-spacing: 0; color: #5d4c38 }

.plots {
  display: grid;
  grid-template-columns: repeat(6, minmax(0, 1fr));
  min-height: var(--plot-height);
  border: 6px solid var(--hedge);
  border-radius: 12px;
  background:
    radial-gradient(#00000024 1px, transparent 1.6px) 0 0 / 13px 11px,
    radial-gradient(#ffffff14 1px, transparent 1.6px) 5px 4px / 17px 9px,
    linear-gradient(#57402f, #70533b);
  box-shadow: inset 0 3px 8px #0006, 0 2px 0 #0003;
}

.plot {
  position: relative;
  display: flex;
  flex-direction: column;
  align-items: center;
  justify-content: end;
  height: var(--plot-height);
  padding: 0 3px 4px;
  border-radius: 6px;
  user-select: none;
}
.plot::before {
  content: "";
  position: absolute;
  inset: auto 22% 1.3rem;
  height: 16%;
  border-radius: 50%;
  background: #0003;
}
[data-season=spring] .plot:has(:global(.flower)) { background-image: radial-gradient(closest-side at 50% 34%, #ffe9b840, transparent) }
.plot:hover { background-color: #ffffff14 }
.plot[aria-pressed=true] { background-color: #ffe9a833; box-shadow: inset 0 0 0 2px var(--gold) }
.plot.aimed, .shelf.aimed { box-shadow: inset 0 0 0 3px var(--gold) }
.plot:focus-visible { outline: 2px solid #fff; outline-offset: -4px }
.plot.at-risk { background-image: radial-gradient(closest-side, #d8453a55, transparent) }

.picture { position: relative; flex: 1; width: 100%; min-height: 0 }
.picture :global(.plant) { position: absolute; inset: auto 0 -4px; width: 100%; height: 116%; pointer-events: none }
.carried { opacity: 0.3 }
.lifted { position: absolute; inset: 4% 0 0 }
.lifted :global(.bulb) { width: 100%; height: 100% }

.likeness {
  position: absolute;
  top: 6%;
  left: 4%;
  display: grid;
  place-items: center;
  width: 30%;
  max-width: 2.6rem;
  aspect-ratio: 1;
  padding: 3px;
  border-radius: 3px;
  background: var(--paper);
  box-shadow: 0 1px 2px #0007;
  color: var(--ink);
  line-height: 1;
  rotate: -5deg;
}

.tag {
  position: relative;
  display: flex;
  gap: 0.35em;
  max-width: 100%;
  padding: 0 0.45em;
  border-radius: 2px;
  background: var(--paper);
  color: var(--ink);
  font-size: 0.8rem;
  line-height: 1.5;
  white-space: nowrap;
}
.tag.broken { background: var(--madder); color: #fff }
.tag.invitation { outline: 1px dashed var(--gold); background: none; color: var(--gold) }
.swappable { position: absolute; inset: 2px; border: 1px dashed var(--gold); border-radius: 6px }
.name { overflow: hidden; font-style: italic; text-overflow: ellipsis }

.risk {
  position: absolute;
  top: 0.35rem;
  right: 0.3rem;
  display: flex;
  gap: 0.15em;
  align-items: center;
  color: #ffd9c9;
  font-size: 0.82rem;
  font-weight: 700;
}

.meadow {
  position: relative;
  grid-column: 1 / -1;
  display: grid;
  gap: 0.4rem;
  place-content: center;
  justify-items: center;
  border-radius: 6px;
  background: linear-gradient(#4c6b38, #5d7d43);
  color: #fff;
}
.meadow > :not(svg) { position: relative }
.meadow p { padding-inline: 0.5rem; background: #527240; box-shadow: 0 0 8px 6px #527240 }
.meadow svg { position: absolute; inset: 0; width: 100%; height: 100% }
.tuft { fill: none; stroke: #86a561; stroke-linecap: round }
.daisy { fill: #e9c84e; stroke: #f6f0d8; stroke-width: 2.4; stroke-dasharray: 1.2 0.7 }
.meadow button:disabled { background: #c9c89f; opacity: 1 }

/* Each spring the plants come up, and then the buds open one after another along the bed. */
@media (prefers-reduced-motion: no-preference) {
  .picture :global(.plant) { transform-origin: bottom; animation: sprout 0.6s ease-out backwards; transition: rotate 0.4s }
  .picture :global(.opening) { animation: open 0.9s calc(0.35s + var(--along) * 0.12s) ease-out backwards }
  .scene .lifted { animation: lift 0.5s ease-out }
  .plot:hover :global(.plant) { rotate: 3deg }
}
@keyframes sprout { from { scale: 0.3 0 } }
@keyframes open { from { scale: 0.3 0.65; filter: sepia(1) hue-rotate(40deg) } }
@keyframes lift { from { opacity: 0; translate: 0 30% } }

.boards {
  --plot-height: 5.2rem;
  display: grid;
  grid-template-columns: repeat(auto-fill, minmax(7.2rem, 1fr));
  border-radius: 4px;
  background: repeating-linear-gradient(#5d4029 0 3.3rem, #a67a4b 0 5rem, #7a5634 0 5.2rem);
}

@media (width < 640px) {
  .sky { height: 6rem; padding: 0.6rem }
  .sky h2 { font-size: 1.4rem }
  .grounds { padding-inline: 0.25rem }
  .plots { border-width: 4px }
  .boards { grid-template-columns: repeat(5, minmax(0, 1fr)) }
  .plot { padding-inline: 1px }
  .tag { flex-direction: column; gap: 0; align-items: center; padding: 1px 2px; font-size: 0.68rem; line-height: 1.15 }
  .name { max-width: 100% }
  .likeness { top: 4%; left: 0; width: 42%; padding: 1px }
  .lifted { top: 24% }
  .risk { top: 0.2rem; right: 1px; font-size: 0.68rem }
  .risk :global(svg) { display: none }
}
