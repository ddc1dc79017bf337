ul { margin: 0; padding: 0; outline: 0; list-style: none; font-size: 0.93rem }

li {
  display: flex;
  align-items: center;
  gap: 0.4rem;
  margin: 0;
  padding: 0.2rem 0.3rem 0.2rem 0.7rem;
  border-bottom: 1px solid var(--rule);
}

li button:disabled { opacity: 0.15 }
.ingredient { flex: 1; overflow-wrap: anywhere }
.adding { padding: 0.4rem 0.7rem }
.adding :global(input) { width: 100%; min-height: 1.9rem; padding-block: 0; border: 1px dashed var(--faint) }
small { color: var(--faint) }
.flours { padding: 0 0.7rem 0.5rem; color: var(--red); font-size: 0.85rem }
.refusal { color: var(--red); font-size: 0.85rem }
.refusal:not(:empty) { padding-top: 0.3rem }
