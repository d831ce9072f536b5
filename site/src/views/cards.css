.trade-cards { display: grid; grid-template-columns: repeat(auto-fill, minmax(min(16rem, 100%), 1fr)); gap: 0.8rem }

/* A class named just `card` would get the rules of Stet's look too. */
.trade-card {
  display: grid;
  grid-row: span 4;
  grid-template: subgrid / minmax(0, 1fr);
  gap: 0.7rem;
  align-items: start;
  height: auto;
  padding: 1rem;
  border: 1px solid var(--rule);
  background: var(--sheet);
  font-weight: 400;
  line-height: 1.3;
  text-align: start;
  white-space: normal;
  transition: border-color 0.15s, box-shadow 0.15s;
}

.trade-card:hover { border-color: var(--gain); box-shadow: 0 2px 10px #0002 }
strong { display: grid; font-size: 1.02rem }
.details { display: contents }

.share { display: grid; gap: 0.3rem; color: var(--muted-foreground); font-size: 0.78rem }
.bar { display: flex; height: 6px; overflow: hidden; border-radius: 3px; background: var(--rule) }
.bar span { background: var(--loss); transition: width 0.3s }

.closest { display: grid; grid-template-columns: auto 1fr; gap: 0 0.5rem; align-items: center }
.closest :global(svg) { grid-row: span 2 }
.same { grid-column: span 2; margin-block-start: 0.3rem; color: var(--foreground); font-style: italic }

@media (forced-colors: active) {
  .bar { outline: 1px solid CanvasText }
  .bar span { background: CanvasText }
}
