@import "stet/look";

@palette { color: #4f46c8; gray: warm }

:root {
  --radius: 0.5rem;
  --page-margin: max(1rem, (100% - 77rem) / 2);
}

@media screen {
  :root, body { background: light-dark(#f6f4ef, var(--sidebar)) }
}

.top {
  display: flex;
  flex-wrap: wrap;
  align-items: center;
  gap: 0.25rem;
  padding: 0.7rem var(--page-margin) 0;
  border-bottom: 1px solid var(--border);
  background: var(--card);
}

.top .name { display: flex; flex: 1; align-items: center; gap: 0.55rem; font-size: 1.1rem; font-weight: 700 }
.top .name svg { width: 1.5rem; height: 1.5rem; color: var(--primary-text) }

.top [role="tablist"] { flex-basis: 100%; border: 0; box-shadow: none }

/* The first three tabs show the plan, and the rest are what it's made from. */
.top [role="tab"]:nth-of-type(4) { margin-inline-start: auto }

/* Most plans take no time, so the page only looks busy if one is slow to come. */
.planning { display: flex; align-items: center; gap: 0.5rem; animation: appear 0.2s 0.4s backwards }
main[aria-busy="true"] { opacity: 0.6; transition: opacity 0.2s 0.4s }
@keyframes appear { from { opacity: 0 } }

main { padding: 1.25rem var(--page-margin) 4rem }

/* New is violet, reused is green and waiting is amber, in every drawing on the page. */
.is-new, .job-set_up { --tone: light-dark(#4f46c8, #a5a0ff) }
.is-reused, .job-wipe { --tone: light-dark(#0b7d68, #4fd1b5) }
.job-hand_over { --tone: light-dark(#c2366f, #ff8fbb) }
.is-waiting { --tone: light-dark(#ab5800, #f3b25c) }
.is-excluded, .is-fine { --tone: light-dark(#6f6a62, #a8a39b) }

.toned { color: var(--tone); font-weight: 600 }

.legend { display: flex; flex-wrap: wrap; gap: 0.3rem 1.4rem; margin: 0; padding: 0; list-style: none }
.legend li { margin: 0 }
.legend li::before {
  content: "";
  display: inline-block;
  width: 0.65rem;
  height: 0.65rem;
  margin-inline-end: 0.45rem;
  border-radius: 50%;
  background: var(--tone);
}

/* A title, with its controls at the end of the line. */
.heading { display: flex; flex-wrap: wrap; align-items: center; gap: 0.5rem }
.heading > :first-child { flex: 1 1 14rem; margin: 0 }
.heading input[type="search"] { width: 15rem }

.screen { display: grid; grid-template-columns: minmax(0, 1fr); gap: 1.5rem; margin: 0; padding: 0 }

dialog.modal { width: min(40rem, 100vw - 1.5rem); max-width: none }
.fields { display: grid; grid-template-columns: repeat(auto-fit, minmax(min(100%, 14rem), 1fr)); align-items: start; gap: 1rem }
.fields > * { margin: 0 }
.fields > :is(footer, .form-error, .whole-row) { grid-column: 1 / -1 }
.fields .remove { margin-inline-end: auto }
.pasted { min-height: 9rem; max-height: 16rem; font: 0.8rem ui-monospace, monospace; white-space: pre }
.verdict { margin: 0; font-size: 1.05rem }

/* An alert with a sentence and then its buttons. */
.notice { display: flex; flex-flow: row wrap; align-items: center; gap: 0.5rem }
.notice p { flex: 1 1 16rem; margin: 0 }

.heading > button:not(.primary, .ghost, :hover) { background: var(--card); box-shadow: inset 0 0 0 1px var(--border) }

.card { padding: 1rem 1.25rem; border: 1px solid var(--border); border-radius: 0.85rem; box-shadow: none }
.stats > div { padding-top: 0; border: 0 }

.two-lines { display: grid; padding-block: 0.25rem }
.two-lines small { color: var(--muted-foreground) }
.name-cell { display: flex; align-items: center; gap: 0.5rem }
.grand-total { margin: 1rem 0 0; font-size: 1.1rem; text-align: end }

@media (max-width: 40rem) {
  .comparison :is(th, td) { padding-inline: 0.3rem; font-size: 0.8rem }
  .comparison :is(th, td, th *, td *) { white-space: normal }
}

@media print {
  .top, .heading button, .heading input, .notice button, .screen-only { display: none }
  main { padding: 0 }
  .screen { display: block }
}
