.entry { display: inline-flex; align-items: baseline; gap: 0.25rem; white-space: nowrap }
.unit { color: var(--faint); font-size: 0.85rem; font-weight: 400 }
.unit:empty { display: none }

input {
  display: inline-block;
  width: 4.6rem;
  height: 1.8rem;
  min-height: 0;
  padding: 0 0.3rem;
  border: 0;
  border-bottom: 1px solid var(--pen);
  border-radius: 2px 2px 0 0;
  background: var(--box);
  box-shadow: none;
  color: var(--pen);
  font-weight: 600;
  text-align: right;
}

input.open { background: var(--marker) }
input.penciled { --pen: var(--pencil); --box: color-mix(in srgb, var(--pencil) 14%, transparent) }
