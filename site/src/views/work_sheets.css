select { width: auto }

.sheets {
  display: grid;
  grid-template-columns: repeat(auto-fill, minmax(min(100%, 28rem), 1fr));
  align-items: start;
  gap: 0.75rem;
}

.work-sheet header { display: flex; flex-wrap: wrap; align-items: baseline; justify-content: space-between; gap: 0 1rem }
ol { margin: 0.6rem 0 0; padding: 0; list-style: none }

li {
  display: grid;
  grid-template-columns: auto auto auto 1fr;
  align-items: center;
  gap: 0.8rem;
  margin: 0;
  border-top: 1px solid var(--border);
  break-inside: avoid;
}

b { font-weight: 600 }
time { color: var(--muted-foreground); font-variant-numeric: tabular-nums }
.hint { margin: 0 0 -0.75rem }
.done b { color: var(--muted-foreground) }
input[type="checkbox"] { width: 1.2rem; height: 1.2rem; margin: 0 }
.stripe { width: 0.3rem; height: 1.9rem; border-radius: 0.2rem; background: var(--tone) }

/* On paper, each sheet has its own page, and each job has a box to tick. */
@media print {
  .sheets { display: block }
  .work-sheet { padding: 0; border: 0; line-height: 1.2 }
  .work-sheet small { line-height: 1.2 }
  .two-lines { padding-block: 0.1rem }
  .sheets + .sheets .work-sheet, .work-sheet + .work-sheet { break-before: page }
  li { grid-template-columns: auto auto 1fr }
  .stripe { display: none }

  /* The tick is text, since backgrounds aren't always printed. */
  input[type="checkbox"], input[type="checkbox"]:is(:checked, :disabled) {
    all: unset;
    display: grid;
    place-content: center;
    box-sizing: border-box;
    width: 1rem;
    height: 1rem;
    border: 1.5px solid;
  }

  input[type="checkbox"]:checked::before { all: unset; content: "✓"; font-weight: 700; line-height: 1 }
}
