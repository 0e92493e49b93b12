.summary {
  display: grid;
  grid-template-columns: 1fr 16rem;
  gap: 1.5rem 3rem;
  padding: 1.5rem 1.75rem;
  border: 1px solid var(--border);
  border-radius: 1rem;
  background: var(--card);
}

h1 { font-size: clamp(1.6rem, 3.2vw, 2.4rem); line-height: 1.15; letter-spacing: -0.02em }
hgroup p { font-size: 1.05rem }

.crowd { display: flex; flex-wrap: wrap; gap: 0.5rem 0.35rem; max-width: 48rem }

/* A head and a pair of shoulders. */
.figure { display: grid; justify-items: center; gap: 2px; width: 1.25rem }
.figure::before, .figure::after { content: ""; background: var(--tone) }
.figure::before { width: 55%; aspect-ratio: 1; border-radius: 50% }
.figure::after { width: 100%; aspect-ratio: 4 / 3; border-radius: 0.6rem 0.6rem 0.15rem 0.15rem }

.key { display: flex; flex-wrap: wrap; gap: 0.3rem 1.4rem }

.figures { display: grid; gap: 0.4rem; align-content: start }
.figures .input { height: 2.75rem }
.figures input { font-size: 1.25rem; font-weight: 600 }
dl { display: grid; grid-template-columns: 1fr auto; align-items: baseline; gap: 0.45rem; margin: 0.6rem 0 0 }
dt { color: var(--muted-foreground); font-weight: 400 }
dd { margin: 0; font-weight: 600; text-align: end; font-variant-numeric: tabular-nums }

@media (max-width: 48rem) {
  .summary { grid-template-columns: 1fr; padding: 1.1rem }
  .figure { width: 0.95rem }
}
