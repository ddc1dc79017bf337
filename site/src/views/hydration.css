.tucked td {
  height: auto;
  padding: 0 0.7rem 0.25rem 1.3rem;
  border: 0;
  color: var(--faint);
  font-size: 0.78rem;
  line-height: 1.1;
}

.hydration {
  display: flex;
  align-items: center;
  gap: 0.8rem;
  padding: 0.45rem 0.7rem;
  border-top: 1px solid var(--rule);
}

p { text-align: right; line-height: 1.3 }
p .caption { display: block; font-size: 0.62rem; letter-spacing: 0.03em; white-space: nowrap }
.true { color: var(--water); font-weight: 700 }

.bars {
  display: grid;
  flex: 1;
  grid-template-columns: auto minmax(1rem, 1fr) auto;
  align-items: center;
  gap: 0 0.4rem;
  color: var(--faint);
  font-size: 0.76rem;
}

.held { text-align: right }
.bar { display: flex; gap: 1px; height: 0.6rem }
.bar-flour { color: #d2a65a }
.bar-water { color: var(--water) }
.bar > span { background: currentColor; print-color-adjust: exact }

.bar > .hatched {
  background: repeating-linear-gradient(120deg, currentColor 0 1.5px, transparent 1.5px 3.5px);
}
