.timeline { --date-width: 6.5rem; --name-width: 4.5rem }
small { color: var(--muted-foreground) }

.scale { position: relative; height: 1.3rem; margin-inline: calc(var(--date-width) + var(--name-width) + 0.5rem) 0.5rem }
.scale small { position: absolute; padding-inline-start: 0.25rem; border-inline-start: 1px solid var(--input) }

.day {
  display: grid;
  grid-template-columns: var(--date-width) var(--name-width) 1fr;
  align-items: center;
  gap: 3px 0;
  width: 100%;
  padding: 0.4rem 0.5rem;
  border-radius: 0.5rem;
  text-align: start;
}

.day:hover { background: var(--muted) }
.day[aria-pressed="true"] { background: var(--selected) }
.day small { grid-column: 2; overflow: hidden; text-overflow: ellipsis; white-space: nowrap }
.lane { position: relative; height: 1.15rem; border-radius: 3px; background: var(--secondary) }

.block {
  position: absolute;
  inset-block: 0;
  border-inline: 1px solid var(--card);
  border-radius: 4px;
  background: var(--tone);
}

.legend { justify-content: end; margin-top: 0.5rem }

@media (max-width: 40rem) {
  .timeline { --date-width: 0rem; --name-width: 3rem; padding-inline: 0.5rem }
  .day b { grid-column: 1 / -1 }
}
