.decisions { display: flex; flex-wrap: wrap; align-items: center; gap: 0.5rem }

.decision {
  display: flex;
  align-items: center;
  gap: 0.4rem;
  padding: 0.1rem 0.2rem 0.1rem 0.7rem;
  border: 1px solid var(--border);
  border-radius: 1.1rem;
  background: var(--card);
  font-size: 0.85rem;
}

.decision button { border-radius: 50% }
