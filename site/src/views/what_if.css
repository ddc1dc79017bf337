h2, strong, summary { color: var(--pencil) }
p { color: var(--faint); font-size: 0.92rem }
details { margin: 0; padding: 0; border: 0 }
summary { min-height: 0; margin: 0; padding: 0.35rem 0; font-weight: 600 }

.group { border-top: 1px solid var(--rule) }
.group summary { color: var(--print); font-family: var(--font-heading); font-size: 1.02rem }
small { color: var(--faint); font-weight: 400 }

ul { margin: 0; padding: 0 0 0.5rem; list-style: none; font-size: 0.88rem }

li {
  display: grid;
  grid-template-columns: minmax(0, 1fr) auto minmax(4.3rem, auto);
  align-items: baseline;
  gap: 0.5rem;
  margin: 0 0 0.15rem;
  line-height: 1.3;
}

strong { text-align: right; white-space: nowrap }
