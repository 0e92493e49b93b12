.bars { display: flex; height: 17.3rem; overflow-x: auto }

.trial {
  position: relative;
  display: grid;
  flex: 1 0 2.6rem;
  grid-template: minmax(0, 1fr) auto / 1fr;
  gap: 0.4rem;
  align-items: end;
  max-width: 9rem;
  height: 100%;
  padding: 2.9rem 1.2% 0.3rem;
  border-radius: 0.5rem;
  text-align: center;
}

.trial:hover { background: var(--secondary) }
.trial[aria-pressed="true"] { background: var(--selected) }
.present { position: absolute; inset: 0.25rem 0 auto; color: var(--primary-text); font-size: 0.8rem; font-weight: 600 }
.bar { position: relative; display: flex; align-items: end; min-height: 1px; background: var(--tone) }
.bar b { position: absolute; inset: auto 0 100% }
.base { flex: 1; background: var(--tone) }
small { color: var(--muted-foreground) }

@media (max-width: 40rem) {
  .trial { flex-basis: 1.4rem; padding-inline: 2px; font-size: 0.8rem }
  small { justify-self: center; height: 2.8rem; text-align: start; writing-mode: vertical-lr }
}
