.name {
  flex: 1;
  width: 0;
  height: 2rem;
  min-height: 0;
  padding: 0 0.3rem;
  border: 0;
  border-bottom: 1px solid var(--pen);
  border-radius: 0;
  background: none;
  box-shadow: none;
  color: var(--pen);
  font: 700 1.15rem var(--font-heading);
}

footer {
  display: flex;
  flex-wrap: wrap;
  justify-content: space-between;
  align-items: center;
  gap: 0.3rem 1rem;
  padding: 0.5rem 0.7rem;
  border-top: 1px solid var(--rule);
  font-size: 0.88rem;
}

small { color: var(--faint) }
select { width: auto; min-height: 1.9rem; padding-block: 0 }
.add { min-height: 4rem; border: 1px dashed var(--faint); background: none; color: var(--crust) }
.add:hover { background: var(--tint) }
