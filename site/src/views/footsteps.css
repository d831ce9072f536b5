nav { display: grid; grid-template-columns: auto minmax(0, 1fr) auto; gap: 0.5rem 1rem; align-items: center; --gap: 0.3rem }

ol { display: flex; flex-wrap: nowrap; gap: 0; height: 3.9rem; align-items: center; margin: 0; padding: 0 3px; overflow: auto hidden; list-style: none; scrollbar-width: thin }
li { display: flex; flex: none; align-items: center; margin: 0 }
li::before { content: none }
li::after { flex: none; width: 10px; border-top: 2px solid var(--rule); content: "" }
li:last-child::after { border-color: transparent }

.stop {
  display: grid;
  flex: 1;
  grid-template-columns: auto minmax(0, 1fr);
  gap: 0 0.3rem;
  height: auto;
  padding: 0.35rem 0.5rem 0.35rem 0.3rem;
  border: 1px solid var(--rule);
  background: var(--sheet);
  box-shadow: none;
  font-size: 0.78rem;
  line-height: 1.3;
  text-align: start;
  --thumbnail-width: 2.8rem;
}

.stop :global(svg) { grid-row: span 2 }
.stop small, .stop span { overflow: hidden; font-size: inherit; text-overflow: ellipsis; white-space: nowrap }
.stop small { color: var(--gain); font-weight: 600 }
.stop:hover, .stop[aria-current] { border-color: var(--gain) }
.stop[aria-current] { background: var(--gain-wash) }
.stop.ahead { border-style: dashed; background: none; color: var(--muted-foreground); filter: grayscale(1) }

p { color: var(--muted-foreground); text-align: end }
b { color: var(--foreground); font-size: 1.3rem; font-variant-numeric: tabular-nums }

/* On a phone the drawing scrolls out of sight, so the strip stays to show where a press led. */
@media (max-width: 40rem) {
  nav {
    position: sticky;
    top: 0;
    z-index: 10;
    grid-template-columns: auto minmax(0, 1fr);
    row-gap: 0;
    padding-block-start: 0.4rem;
    background: var(--paper);
  }

  ol { grid-area: 2 / span 2 }
}

@media (forced-colors: active) {
  .stop[aria-current] { forced-color-adjust: none; border-color: Highlight; outline-color: CanvasText; background: Highlight; color: HighlightText }
  .stop[aria-current] small { color: inherit }
}
