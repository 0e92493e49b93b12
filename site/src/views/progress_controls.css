.controls { position: relative; display: flex; flex-wrap: wrap; align-items: center; gap: 0.5rem }
label { display: flex; align-items: center; gap: 0.6rem; margin: 0; white-space: nowrap }
input { width: auto }
button:not(.ghost, :hover) { background: var(--card); box-shadow: inset 0 0 0 1px var(--border) }
.danger { margin-inline-start: auto }

/* This appears as the field is left, so it mustn't move what's being clicked. */
small { position: absolute; top: 100%; color: var(--destructive) }

@media print {
  .controls { display: none }
}
