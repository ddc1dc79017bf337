.sum {
  margin: 0.5rem 0;
  padding: 0.6rem 0.7rem;
  border: 1px solid var(--rule);
  border-left: 4px solid var(--marker);
}

@media (prefers-reduced-motion: no-preference) {
  .sum { animation: unfold 0.18s ease-out; transform-origin: top }
}

@keyframes unfold { from { transform: scaleY(0.85) } }

h3 { margin-bottom: 0.3rem; font-size: 1.15rem }

.line {
  display: grid;
  grid-template-columns: 1.7rem minmax(0, 1fr) auto;
  align-items: center;
  gap: 0.4rem;
  width: 100%;
  min-height: 1.9rem;
  padding: 0.15rem 0.3rem;
  font-size: 0.9rem;
  font-weight: 400;
  line-height: 1.25;
  text-align: left;
  white-space: normal;
  overflow-wrap: anywhere;
}

button.line { cursor: pointer }
button.line:hover { background: var(--tint) }
button.line[aria-expanded="true"] { background: var(--marker) }
button.line .amount { text-decoration: underline dotted var(--faint) 1px; text-underline-offset: 0.25em }

small { display: inline-block; color: var(--faint); font-size: 0.76rem }
.sign { color: var(--crust); font-weight: 700; text-align: center }
.sign.worded { font-size: 0.66rem; line-height: 1 }
.amount { white-space: nowrap }
.by-hand .amount, .typed { color: var(--pen); font-weight: 600 }

.typed { display: flex; justify-content: space-between; align-items: center }

.answer { margin-top: 0.2rem; border-top: 1px solid var(--print); color: var(--faint) }
.answer .line { min-height: 1.6rem; font-size: 0.82rem }
.answer .line:last-child .amount { color: var(--print); font-size: 1.15rem; font-weight: 700 }

.reason { margin-top: 0.3rem; color: var(--faint); font: italic 0.92rem / 1.3 var(--font-heading) }
