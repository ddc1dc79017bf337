section { display: grid; grid-template-columns: minmax(0, 1fr); gap: 0.8rem; margin-top: 2rem }

header {
  position: relative;
  break-after: avoid;
  display: flex;
  flex-wrap: wrap;
  align-items: baseline;
  gap: 0 0.8rem;
  padding-bottom: 0.3rem;
  border-bottom: 2px solid var(--print);
}

h2 { font-size: 1.45rem; line-height: 2rem }
p { color: var(--faint); font-size: 0.87rem }

.numeral { color: var(--red); font: italic 1.7rem / 2rem var(--font-heading) }

@media (width >= 44rem) {
  .numeral { position: absolute; top: 0; left: -3.2rem }
}
