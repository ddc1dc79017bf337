.weighed {
  display: flex;
  justify-content: space-between;
  align-items: center;
  gap: 1rem;
  margin-top: 1.1rem;
  padding: 0.35rem 0.4rem 0.35rem 0.7rem;
  background: var(--tint);
  color: var(--faint);
  font-size: 0.87rem;
}

button { flex: none }
a { color: var(--red) }
.stranded { margin-top: 0.5rem }
