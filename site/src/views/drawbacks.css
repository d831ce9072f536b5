.drawbacks { display: flex; flex-wrap: wrap; gap: 0.2rem }

.drawback, .swatch { border-radius: 1rem; background: var(--loss-wash); color: var(--loss) }
.drawback { padding: 0.15rem 0.55rem; font-size: 0.78rem; font-weight: 500; line-height: 1.3; white-space: nowrap }
.unavoidable { background: var(--loss); color: var(--sheet) }
.free { background: var(--gain-wash); color: var(--gain) }

.legend {
  display: flex;
  flex-wrap: wrap;
  justify-content: end;
  gap: 0.1rem 1.2rem;
  color: var(--muted-foreground);
  font-size: 0.78rem;
}

.swatch { display: inline-block; width: 1.3rem; height: 0.65rem; margin-inline-end: 0.4rem; box-shadow: inset 0 0 0 1px #a53d1733 }

@media (forced-colors: active) {
  .drawback:not(.free), .swatch { outline: 1px solid CanvasText; outline-offset: -1px }
  .unavoidable { forced-color-adjust: none; background: CanvasText; color: Canvas; box-shadow: none }
}
