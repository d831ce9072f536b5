section { display: grid; gap: 0.45rem; align-content: space-between }

.headings, .feature { display: grid; grid-template-columns: 6.6rem 6.5rem minmax(0, 1fr); gap: 0.2rem 0.6rem; align-items: center }
.feature { grid-template-areas: "figure hold wish" "figure limit wish" }
.over-wish { display: grid; grid-template-columns: 10.5rem 1fr; padding-inline-start: 1rem }

.figure { grid-area: figure; display: grid; grid-template-columns: 1.9rem 1fr; align-items: center; line-height: 1.25 }
.figure :global(svg) { grid-row: span 2; width: 1.25rem; height: 1.25rem; color: var(--muted-foreground) }
.figure small { color: var(--muted-foreground) }
.figure b { font-size: 1.15rem; font-variant-numeric: tabular-nums; white-space: nowrap }
.use { grid-column: span 2; color: var(--muted-foreground); font-size: 0.72rem; white-space: nowrap }

.hold { grid-area: hold; align-self: end; border: 1px solid var(--rule); border-radius: 2rem; background: none; box-shadow: none; color: var(--muted-foreground) }
.hold:hover { border-color: var(--foreground); color: var(--foreground) }
.hold[aria-pressed="true"] { border-color: var(--foreground); background: var(--foreground); color: var(--paper) }

.request { grid-area: wish; align-self: stretch; display: grid; grid-template-columns: minmax(0, 1fr) }

/* There's room for two lines of drawbacks, so that a button stays under the pointer between presses. */
.wish {
  display: grid;
  grid-template: "title catch arrow" "gain catch arrow" / 10rem minmax(0, 1fr) 1rem;
  gap: 0 0.5rem;
  height: auto;
  min-height: 4.1rem;
  padding: 0.4rem 1rem;
  border: 1px solid var(--rule);
  background: var(--sheet);
  font-weight: 400;
  line-height: 1.35;
  text-align: start;
  white-space: normal;
  transition: border-color 0.15s, box-shadow 0.15s;
}

.wish:hover { border-color: var(--gain); box-shadow: 0 2px 10px #0002 }
.wish strong { grid-area: title; align-self: end; font-size: 1.02rem }
.wish :global(svg) { grid-area: arrow; color: var(--gain) }
.outcome { display: contents }
.gain, .none { grid-area: gain; align-self: start; font-size: 0.82rem }
.catch { grid-area: catch; font-size: 0.82rem }

/* The ways out take the catch's place, so that the buttons below seldom have to move. */
.stuck { grid-template-columns: 11.5rem minmax(0, 1fr); border-radius: var(--radius); outline: 1px dashed var(--rule); outline-offset: -1px }

.stuck .wish {
  grid-template: "title" "gain" / 1fr;
  padding-inline-end: 0;
  border-color: transparent;
  background: none;
  box-shadow: none;
  color: var(--muted-foreground);
  opacity: 1;
}

.dead-end { display: none }
.stuck .dead-end { display: flex; flex-wrap: wrap; gap: 0.2rem; align-content: center; padding: 0.3rem 0.5rem 0.3rem 0; color: var(--muted-foreground); font-size: 0.82rem; line-height: 1.35 }
.dead-end span { flex-basis: 100% }
.way { padding-inline: 0.55rem; border: 1px solid var(--rule); border-radius: 1rem; background: var(--sheet); box-shadow: none; color: var(--gain); font-size: 0.78rem }
.way:hover { border-color: var(--gain) }

@media (max-width: 46rem) {
  .headings { display: none }
  .feature { grid-template: "figure wish" "hold wish" "limit wish" 1fr / 6.3rem minmax(0, 1fr); gap: 0.3rem 0.5rem }
  .figure { align-self: end; grid-template-columns: 1.6rem 1fr }
  .figure b { font-size: 1rem }

  .wish {
    grid-template: "title arrow" auto "gain arrow" auto "catch catch" 1fr / minmax(0, 1fr) 1rem;
    min-height: 6.6rem;
    padding: 0.5rem 0.6rem;
  }

  .wish .catch { align-self: start; margin-block-start: 0.2rem }
  .stuck { grid-template: auto 1fr / minmax(0, 1fr); min-height: 6.6rem }
  .stuck .wish { min-height: 0; padding-block-end: 0 }
  .stuck .dead-end { align-content: start; padding: 0.1rem 0.6rem 0.5rem }
}
