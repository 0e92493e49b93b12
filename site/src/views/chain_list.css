.chains { display: flex; flex-wrap: wrap; gap: 0.75rem }

.chain {
  flex: 1 1 auto;
  min-width: 0;
  padding: 0.6rem 1rem 0.5rem;
  border: 1px solid var(--border);
  border-radius: 0.85rem;
  background: var(--card);
  break-inside: avoid;
}

/* Alone on a row, this would be one long arrow. */
.chain.single { max-width: 34rem }

.chain header { display: flex; align-items: center; gap: 0.6rem; min-height: 1.75rem; font-size: 0.8rem }
.chain header button { margin-inline: auto -0.5rem; color: var(--muted-foreground) }
h3 { margin: 0; font-size: 0.85rem }
ol { display: flex; flex-wrap: wrap; margin: 0; padding: 0; list-style: none }
li { display: flex; flex: 1 1 auto; align-items: start; margin: 0 }
li:first-child { flex: none }

.stop {
  position: relative;
  display: grid;
  justify-items: center;
  gap: 0;
  width: 6.6rem;
  padding: 0.35rem 0.1rem;
  border-radius: 0.6rem;
  line-height: 1.3;
  text-align: center;
  overflow-wrap: anywhere;
}

button.stop:hover { background: var(--secondary) }
.stop b { font-size: 0.85rem; font-weight: 600 }
.terminus { width: auto; min-width: 3.4rem }
small { color: var(--muted-foreground); font-size: 0.75rem }

.mark, .stop :global(.avatar) { width: 2.5rem; height: 2.5rem; margin-bottom: 0.3rem }
.stop :global(.avatar) { border: 2px solid var(--tone); font-size: 0.85rem }
.mark { display: grid; place-items: center; border-radius: 0.7rem; background: var(--tone); color: var(--card) }
.ending .mark { background: var(--secondary); color: var(--tone) }
.flags { position: absolute; top: -0.15rem; left: calc(50% + 0.7rem); display: flex; gap: 2px; white-space: nowrap }

/* The line runs between the model's name and the tag, level with the middle of the avatars. */
.arrow {
  position: relative;
  display: grid;
  flex: 1;
  grid-template-rows: 1.6rem 1.6rem;
  place-items: center;
  min-width: 5rem;
  padding-inline: 0.5rem;
  color: var(--tone);
  font-size: 0.8rem;
  font-weight: 600;
}

.arrow small { font-weight: 400 }
.arrow::before, .arrow::after { content: ""; position: absolute; border: 0 solid var(--tone) }
.arrow::before { inset: calc(50% - 1px) 0 auto; border-top-width: 2px }
.ending .arrow::before { border-style: dotted }

.arrow::after {
  inset: calc(50% - 4px) 0 auto auto;
  box-sizing: border-box;
  width: 8px;
  height: 8px;
  border-width: 2px 2px 0 0;
  rotate: 45deg;
}

/* On a phone, the line runs down the card. */
@media screen and (max-width: 40rem) {
  .chain, .chain.single { flex-basis: 100%; max-width: none }
  ol, li { display: block }
  .stop {
    display: flex;
    flex-wrap: wrap;
    align-items: center;
    justify-content: start;
    gap: 0 0.55rem;
    width: 100%;
    padding: 0.2rem 0;
  }

  .mark, .stop :global(.avatar) { margin: 0 }
  .flags { position: static }
  .arrow { display: flex; gap: 0.5rem; min-height: 2rem; padding-inline: 3.05rem 0 }
  .arrow::before { inset: 0 auto 0 calc(1.25rem - 1px); border-width: 0 0 0 2px }
  .arrow::after { inset: auto auto 0 calc(1.25rem - 4px); rotate: 135deg }
}
