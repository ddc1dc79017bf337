@import "stet/look";

@palette { color: #9a4a1c; gray: warm }

/* The form is printed in brown. She writes on it in blue, and a rescue is marked in red. */
:root {
  --bench: light-dark(#e6d9c1, #191512);
  --paper: light-dark(#fffcf3, #26211b);
  --tint: light-dark(#f6eedb, #322b22);
  --print: light-dark(#33261a, #efe5d3);
  --faint: light-dark(#73624d, #b3a48c);
  --rule: light-dark(#d9cdb4, #4a4033);
  --crust: light-dark(#9a4a1c, #e8a56b);
  --pen: light-dark(#1c46a0, #9dbcff);
  --box: light-dark(#f1f5fd, #232a39);
  --red: light-dark(#b02a1c, #ff9a8a);
  --green: light-dark(#356a2c, #a3d391);
  --water: light-dark(#1f7482, #7ccbd8);
  --pencil: light-dark(#6b3fa0, #cdb0f5);
  --marker: light-dark(#ffe58a, #66521a);

  --radius: 3px;
  --font-size: 15px;
  --font-heading: "Iowan Old Style", "Palatino Linotype", Palatino, Georgia, "Liberation Serif", serif;
  --background: var(--paper);
  --foreground: var(--print);
  --border: var(--rule);
}

html, body {
  background: var(--bench);
  font-variant-numeric: tabular-nums lining-nums;
}

h1, h2, h3, p { margin: 0 }
h1, h2, h3 { font-family: var(--font-heading); letter-spacing: 0 }

.desk {
  display: grid;
  grid-template-columns: minmax(0, 1fr) clamp(21rem, 25vw, 26rem);
  align-items: start;
  gap: 1.25rem;
  max-width: 98rem;
  margin: 0 auto;
  padding: 1.25rem;
}

.paper {
  --margin: 3.4rem;
  position: relative;
  min-width: 0;
  padding: 1.5rem 1.6rem 2.5rem calc(var(--margin) + 1.1rem);
  background: var(--paper);
  box-shadow: 0 1px 2px #0003, 0 10px 30px #3b230f22;
}

.paper::before {
  content: "";
  position: absolute;
  inset: 0 auto 0 var(--margin);
  border-left: 3px double color-mix(in srgb, var(--red) 40%, transparent);
}

.masthead {
  display: flex;
  flex-wrap: wrap;
  justify-content: space-between;
  align-items: end;
  gap: 0.6rem 1rem;
  padding-bottom: 0.8rem;
}

button.small:not(.ghost, .primary) { border: 1px solid var(--rule); background: var(--paper) }
button.small:not(.ghost, .primary):hover { border-color: currentColor }
button.pencil { color: var(--pencil) }

.tools { display: flex; flex-wrap: wrap; gap: 0.4rem }

.masthead h1 { font-size: 2.2rem; line-height: 1.1; letter-spacing: -0.01em }
.masthead .hint { display: none; width: 100%; color: var(--faint); font-size: 0.87rem }
.pencil-stamp { display: none; color: var(--pencil); font-weight: 700 }
.masthead h1 em { color: var(--crust); font-weight: 400; white-space: nowrap }

.caption, .paper th[scope="col"] {
  color: var(--faint);
  font-size: 0.7rem;
  font-weight: 600;
  letter-spacing: 0.07em;
  text-transform: uppercase;
}

.facts { display: flex; flex-wrap: wrap; gap: 0.4rem 2rem; font-size: 0.93rem }

.nothing { color: var(--faint); font-style: italic }
.totals { justify-content: end }

.cards {
  display: grid;
  grid-template-columns: repeat(auto-fill, minmax(min(21rem, 100%), 1fr));
  align-items: start;
  gap: 1.1rem;
}

.ruled-box { border: 1px solid var(--print); break-inside: avoid; overflow-x: auto }

.ruled-box > header {
  display: flex;
  flex-wrap: wrap;
  justify-content: space-between;
  align-items: center;
  gap: 0.2rem 0.8rem;
  padding: 0.45rem 0.7rem;
  border-bottom: 1px solid var(--print);
  background: var(--tint);
}

.ruled-box h3 { font-size: 1.15rem; overflow-wrap: anywhere }
.homemade { color: var(--crust); font-weight: 600 }

.slip { display: grid; grid-template-columns: minmax(0, 1fr); gap: 0.7rem; padding: 0 1rem 1rem; outline: 0 }

.slip > header {
  position: sticky;
  top: 0;
  z-index: 3;
  display: flex;
  justify-content: space-between;
  align-items: center;
  min-height: 3rem;
  border-bottom: 2px solid var(--print);
  background: var(--paper);
}

.slip h2 { font-size: 1.25rem }

/* The slip covers the foot of the screen here, so the sheet needs room to scroll clear of it. */
@media (width < 72rem) {
  .desk { display: block }
  .masthead .hint { display: block }
  .desk:has(aside:not(.idle)) { padding-bottom: 54dvh }
}

@media (width < 44rem) {
  .desk { padding: 0 }
  .paper { padding: 1rem 0.75rem 2rem }
  .paper::before { content: none }
  .masthead h1 { font-size: 1.7rem }
}

@media screen {
  .paper-only { display: none }
}

/* On paper, the Actual boxes are left to fill in by hand. */
@media print {
  html, body, .paper { background: none; box-shadow: none }
  html, body { font-size: 12px }
  .paper .pencil-stamp { display: block }
  .desk.desk, .desk:has(aside:not(.idle)) { display: block; padding: 0 }
  .cards { grid-template-columns: 1fr 1fr }
  .tools, .masthead .hint, [role="tablist"], button.small, .screen-only { display: none }
}
