section { display: grid; grid-template-rows: auto 1fr auto; overflow: hidden; border: 1px solid var(--rule); border-radius: 16px; background: var(--sheet) }

.scene { display: block; width: 100%; background: radial-gradient(circle at 50% 45%, var(--lamplight), var(--wall)) }
.scene text { fill: #2a2620; font-weight: 700; text-anchor: middle }
.table { fill: light-dark(#d3b68a, #54432c) }
.steel { fill: #a5aaad }
.housing { fill: #1d6f68 }
.face { fill: #f4f7ea }
.mark { stroke: #2a2620 }
.needle { stroke: #c2410c; stroke-width: 3; stroke-linecap: round }
.reading { font-size: 19px }

.tag, .needle { transition: translate 0.45s, rotate 0.8s; transition-timing-function: cubic-bezier(0.3, 1.4, 0.5, 1) }
.tag text { font-size: 15px }
.tag circle { fill: #8a6a3b }
.paper { fill: #ffd666; filter: drop-shadow(0 1px 1px #0004) }
.string { stroke: #8a6a3b; stroke-width: 1.3 }
.swing { rotate: 42deg; animation: swing 0.9s ease-out }

@keyframes swing {
  0% { rotate: 20deg }
  40% { rotate: 56deg }
  70% { rotate: 36deg }
}

/* There's room for the longest list of changes, so that the buttons stay put between presses. */
.caption { display: grid; gap: 0.35rem; align-content: start; min-height: 12.4rem; padding: 0.8rem 1.25rem 0.4rem }
h2 { outline: none; line-height: 1.15 }

.changes { display: grid; grid-template-columns: repeat(auto-fill, minmax(10.8em, 1fr)); gap: 0 0.5rem; margin: 0; padding: 0; list-style: none; font-weight: 500 }
.changes li::before { margin-inline-end: 0.4rem; font-size: 0.7em }
.gain::before { content: "▲" / "Better:" }
.loss::before { content: "▼" / "Worse:" }

.points {
  display: grid;
  grid-auto-flow: column;
  grid-template: auto auto / 1fr 1fr;
  gap: 0 0.5rem;
  margin: 0;
  padding: 0.6rem 1.25rem;
  border-top: 1px solid var(--rule);
  font-size: 0.8rem;
}

.points > * { margin: 0; grid-column: auto }

@media (max-width: 40rem) {
  .scene { height: 9.5rem }
  .caption { min-height: 10.8rem; gap: 0.1rem; padding: 0.6rem 0.75rem; font-size: 0.82rem }
  h2 { font-size: 1.35rem }
  .points { padding-inline: 0.75rem; font-size: 0.72rem }
}

@media (40rem < width <= 66rem) {
  section { grid-template: 1fr auto / 21rem 1fr }
  .scene { grid-row: span 2; height: 100% }
}

@media (prefers-reduced-motion: reduce) {
  .tag, .needle, .swing { transition: none; animation: none }
}
