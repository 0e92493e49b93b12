.bars { display: flex; height: 16rem; overflow-x: auto }

.trial {
  display: grid;
  flex: 1 0 2.6rem;
  grid-template: minmax(0, 1fr) auto / 1fr;
  gap: 0.4rem;
  align-items: end;
  max-width: 9rem;
  height: 100%;
  padding: 1.6rem 1.2% 0.3rem;
  border-radius: 0.5rem;
  text-align: center;
}

.trial:hover { background: var(--secondary) }
.trial[aria-pressed="true"] { background: var(--selected) }
.bar { position: relative; display: flex; align-items: end; min-height: 1px; background: var(--tone) }
.bar b { position: absolute; inset: auto 0 100% }
.base { flex: 1; background: var(--tone) }
small { color: var(--muted-foreground) }

@media (max-width: 40rem) {
  .trial { flex-basis: 1.4rem; padding-inline: 2px; font-size: 0.8rem }
  small { justify-self: center; height: 2.8rem; text-align: start; writing-mode: vertical-lr }
}
