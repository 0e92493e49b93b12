.timeline { --date-width: 6.5rem; --name-width: 4.5rem }
small { color: var(--muted-foreground) }

.scale { position: relative; height: 1.3rem; margin-inline: calc(var(--date-width) + var(--name-width) + 0.5rem) 0.5rem }
.scale small { position: absolute; padding-inline-start: 0.25rem; border-inline-start: 1px solid var(--input) }

.day {
  display: grid;
  grid-template-columns: var(--date-width) var(--name-width) 1fr;
  align-items: center;
  gap: 3px 0;
  width: 100%;
  padding: 0.4rem 0.5rem;
  border-radius: 0.5rem;
  text-align: start;
}

.day:hover { background: var(--muted) }
.day[aria-pressed="true"] { background: var(--selected) }
.day small { grid-column: 2; overflow: hidden; text-overflow: ellipsis; white-space: nowrap }
.lane { position: relative; height: 1.5rem; border-radius: 4px; background: var(--muted) }

.block {
  position: absolute;
  inset-block: 0;
  border-inline: 1px solid var(--card);
  border-radius: 4px;
  background: color-mix(in srgb, var(--tone) 16%, var(--card));
  box-shadow: inset 0 -3px var(--tone);
  container-type: inline-size;
}

.block.done { opacity: 0.45 }

/* A word that doesn't fit wraps out of sight, which leaves the first name. */
.block span {
  display: block;
  height: 1.35rem;
  white-space: normal;
  overflow: hidden;
  padding-inline: 0.25rem;
  font-size: 0.7rem;
  line-height: 1.35rem;
}

@container (max-width: 2.5rem) {
  .block span { display: none }
}

.legend { justify-content: end; margin-top: 0.5rem }

@media (max-width: 40rem) {
  .timeline { --date-width: 0rem; --name-width: 3rem; padding-inline: 0.5rem }
  .day b { grid-column: 1 / -1 }
}
