select { width: auto }

.sheets {
  display: grid;
  grid-template-columns: repeat(auto-fill, minmax(min(100%, 28rem), 1fr));
  align-items: start;
  gap: 0.75rem;
}

.work-sheet header { display: flex; flex-wrap: wrap; align-items: baseline; justify-content: space-between; gap: 0 1rem }
ol { margin: 0.6rem 0 0; padding: 0; list-style: none }

li {
  display: grid;
  grid-template-columns: auto auto 1fr;
  align-items: center;
  gap: 0.8rem;
  margin: 0;
  border-top: 1px solid var(--border);
  break-inside: avoid;
}

b { font-weight: 600 }
time { color: var(--muted-foreground); font-variant-numeric: tabular-nums }
.tick { width: 0.3rem; height: 1.9rem; border-radius: 0.2rem; background: var(--tone) }

/* On paper, each sheet has its own page, and each job has a box to tick. */
@media print {
  .sheets { display: block }
  .work-sheet { padding: 0; border: 0; line-height: 1.2 }
  .work-sheet small { line-height: 1.2 }
  .two-lines { padding-block: 0.1rem }
  .sheets + .sheets .work-sheet, .work-sheet + .work-sheet { break-before: page }
  .tick { width: 1rem; height: 1rem; border: 1.5px solid; background: none }
}
