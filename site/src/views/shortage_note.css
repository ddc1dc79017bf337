.shortage {
  padding: 0.45rem 0.7rem;
  border-top: 1px solid var(--rule);
  background: color-mix(in srgb, var(--red) 7%, var(--paper));
  font-size: 0.88rem;
}

strong { color: var(--red) }
