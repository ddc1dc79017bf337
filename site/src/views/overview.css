.overview {
  display: grid;
  grid-template-columns: fit-content(26%) minmax(2rem, 3fr) fit-content(26%) minmax(2rem, 2fr) auto;
  grid-template-rows: auto 1fr;
  gap: 0.2rem 0.6rem;
  margin-top: 1rem;
}

ul, .strands { grid-row: 2 }
.loaves { grid-area: 1 / 1 }
.draw-on { grid-area: 1 / 3 }
.breads { grid-column: 1 }
.tubs { grid-column: 3 }

ul { display: grid; grid-auto-rows: 1fr; margin: 0; padding: 0; list-style: none; font-size: 0.9rem }
li { display: flex; align-items: center; gap: 0.5rem; min-height: 1.7rem; margin: 0; line-height: 1.2 }
.named { flex: 1; display: grid; justify-items: start }
.named:has(> :nth-child(2)) { padding-block: 0.15rem }
a { color: inherit; text-decoration: none; overflow-wrap: anywhere }
a:hover { text-decoration: underline }
.tubs a { color: var(--crust); font-weight: 600 }

.strands { position: relative }
.strands svg { position: absolute; width: 100%; height: 100%; overflow: visible }
path { fill: none; stroke: #cf8a43; opacity: 0.5; vector-effect: non-scaling-stroke; transition: 0.3s }
path.lit { stroke: #e9b800; opacity: 1 }

/* Tonight's feed is written on a jar, with a lid on top and starter in the bottom. */
.tonight {
  position: relative;
  grid-area: 1 / 5 / 3;
  align-self: center;
  min-width: 12rem;
  max-width: 16rem;
  margin-top: 0.9rem;
  padding: 0.8rem 1rem 0.6rem;
  border: 2px solid var(--print);
  border-radius: 1.5rem 1.5rem 0.9rem 0.9rem;
  background: linear-gradient(transparent 2.7rem, color-mix(in srgb, #cf8a43 18%, var(--paper)) 0);
  text-align: center;
}

.tonight::before {
  content: "";
  position: absolute;
  inset: -0.95rem 1.2rem 100%;
  border: 2px solid var(--print);
  border-radius: 0.3rem 0.3rem 0 0;
  background: repeating-linear-gradient(90deg, #cf8a43 0 6px, #a96a2b 6px 8px);
}

h2 { margin-bottom: 0.8rem; font-size: 1.15rem; font-style: italic; line-height: 1.5rem }
.tonight p { display: flex; align-items: baseline; gap: 0.5rem; font-size: 0.88rem; line-height: 1.3; text-align: left }
strong { min-width: 4rem; font-size: 1.3rem; text-align: right }
small { color: var(--green) }
small + small { display: block; color: inherit }
small.short { color: var(--red) }

@media screen and (width < 52rem) {
  .overview { grid-template-columns: auto minmax(1.5rem, 1fr) auto; column-gap: 0.4rem }
  .tubs + .strands { display: none }
  .tubs li { flex-direction: column; justify-content: center; align-items: start; gap: 0; min-height: 2.5rem }
  .tubs .named { flex: none }
  .tonight { grid-area: 3 / 1 / 4 / 4; justify-self: center; margin-top: 1.6rem }
}
