@import "stet/look";

@palette { color: #1f5fa8; gray: cool }

/* Each of these colors means one thing, wherever it's used. */
:root {
  --font-size: 14px;
  --radius: 8px;
  --wave: light-dark(#1f5fa8, #3d7fcb);
  --early: light-dark(#eaa93c, #d9a03f);
  --free: light-dark(#55b695, #3fa585);
  --late: light-dark(#d63c48, #ee5a65);
  --spare: light-dark(#8467d7, #a48cf0);
  --closed: light-dark(#525c6b, #a3adbb);
  --changed: light-dark(#c2379b, #ee79cd);
  --frozen: light-dark(#069bbd, #45cdec);
  --paper: light-dark(#f0f3f7, #0b1017);
  --grid-line: light-dark(#14284610, #ffffff0e);
}

html, body { background: var(--paper) }
h2 { margin: 0; font-size: 1rem }
h3 { margin: 0; font-size: 0.85rem }

.early { color: light-dark(#93590a, #f7c469) }
.late { color: light-dark(#bb2532, #ff949b) }

.masthead {
  display: grid;
  grid-template-columns: minmax(0, 1fr);
  gap: 0.9rem;
  padding: 0.8rem 1.25rem 1rem;
  background: linear-gradient(110deg, #0d2340, #153e6e);
}
.masthead h1 { display: flex; align-items: center; gap: 0.5rem; margin: 0; font-size: 1.15rem; color: white }
.toolbar > button { color: white; background: #ffffff1c }
.toolbar > button:enabled:hover { background: #ffffff38 }
.toolbar > button:focus-visible { outline-color: white }

@media (max-width: 640px) {
  .masthead { padding-inline: 0.6rem }
  .toolbar { --gap: 0.3rem; margin-inline-start: 0 }
  .toolbar > button:not(.icon) { padding-inline: 0.6rem; font-size: 0.8rem }
  .toolbar > button:not(.icon) svg { display: none }
}

main {
  display: grid;
  grid-template-columns: minmax(0, 1fr) 21.5rem;
  align-items: start;
  gap: 1rem;
  padding: 1rem 1.25rem 2rem;
}
aside { display: grid; grid-template-columns: repeat(auto-fit, minmax(18rem, 1fr)); align-items: start; gap: 1rem }

.lists :is(th, td):not(:first-child) { padding-inline: 0.45rem }
.lists tr { --row-background: var(--card) }

/* At this width the rows are cards, and each value has its column's name beside it. */
@media (max-width: 48rem) {
  .lists td:has(> .column-name) { display: grid; grid-template-columns: 9.5em minmax(0, 1fr); gap: 0; min-width: 100% }
  .lists td:has(> .column-name)::before { content: none }
}

/* The side panels run on past the calendar, so that a tall one leaves no gap above the tables. */
@media (width > 1100px) {
  main { grid-template-rows: auto 1fr }
  aside { grid-row: span 2 }
}

@media (max-width: 1100px) {
  main { grid-template-columns: minmax(0, 1fr); padding-inline: 0.6rem }
}

.panel {
  display: grid;
  grid-template-columns: minmax(0, 1fr);
  gap: 0.75rem;
  padding: 0.9rem;
  border: 1px solid var(--border);
  border-radius: 12px;
  background: var(--card);
}

.legend { display: flex; flex-wrap: wrap; gap: 0.2rem 0.9rem; margin-block: 0; padding: 0; font-size: 0.75rem; color: var(--muted-foreground) }
.legend li { display: flex; align-items: center; gap: 0.4rem; margin: 0 }
.legend li::before { content: ""; flex: none; width: 0.65rem; height: 0.65rem; border-radius: 3px; background: var(--swatch) }
.phase-contract { --swatch: var(--early) }
.phase-free { --swatch: var(--free) }
.phase-unsupported { --swatch: var(--late) }
.mark-closed { --swatch: var(--closed) }
.mark-changed { --swatch: repeating-linear-gradient(0deg, var(--changed) 0 2px, transparent 2px 4px) }
.mark-frozen { --swatch: repeating-linear-gradient(45deg, var(--frozen) 0 3px, transparent 3px 4.5px) }

/* It lies over the tracks of some of the calendar's rows. */
.layer { position: absolute; inset: 0 0 0 var(--heading-width); pointer-events: none }

.part { display: grid; gap: 0.5rem; padding-top: 0.75rem; border-top: 1px solid var(--border) }
.fields { display: grid; grid-template-columns: repeat(2, minmax(0, 1fr)); align-items: start; gap: 0.8rem }
.fields :is(input, select) { min-width: 0; width: 100% }
.fields > :is(h2, p, footer, .wide) { grid-column: 1 / -1; margin: 0 }
.problem { color: var(--late) }
