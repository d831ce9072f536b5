.limiter { grid-area: limit; align-self: start }

.limiter > :global(button) {
  width: 100%;
  height: auto;
  min-height: 1.65rem;
  padding: 0.1rem 0.25rem;
  border: 1px solid transparent;
  border-radius: 0.85rem;
  background: none;
  box-shadow: none;
  color: var(--muted-foreground);
  line-height: 1.15;
  white-space: normal;
}

.limiter > :global(button:is(:hover, [aria-expanded="true"])) { border-color: var(--foreground); color: var(--foreground) }
.limiter.set > :global(button) { border-color: var(--gain); background: var(--gain-wash); color: var(--gain); font-size: 0.72rem }

.fields { display: grid; gap: 0.5rem }
form { display: grid; grid-template-columns: minmax(0, 1fr) auto; gap: 0.2rem 0.5rem }
form button { align-self: end }
.refusal { grid-column: span 2; font-size: 0.82rem }

.scale { display: grid; grid-template-columns: auto 1fr; gap: 0.1rem 1rem; margin: 0; font-size: 0.82rem }
.scale > * { margin: 0 }
