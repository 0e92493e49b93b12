.waiting { display: grid; grid-template-columns: repeat(auto-fill, minmax(min(100%, 23rem), 1fr)); gap: 0.75rem }

.waiter {
  display: grid;
  grid-template-columns: auto 1fr;
  align-content: start;
  gap: 0.1rem 0.75rem;
  padding: 0.8rem 1rem;
  border: 1px solid var(--border);
  border-radius: 0.85rem;
  background: var(--card);
  text-align: start;
}

.waiter:hover { border-color: var(--tone) }
.waiter :global(.avatar) { grid-row: span 3; align-self: start; width: 2.5rem; height: 2.5rem; border: 2px dashed var(--tone); font-size: 0.85rem }
.who { display: flex; flex-wrap: wrap; align-items: baseline; gap: 0 0.5rem }
.complaints { color: var(--warning); font-size: 0.8rem; font-weight: 600 }
small { color: var(--muted-foreground) }
