.atlas { display: grid; grid-template-columns: minmax(0, 1fr) 15rem; gap: 1rem; --dot: #d9962b; --faint: #9c958880 }
select { width: auto }

.key { display: flex; flex-wrap: wrap; gap: 0 1rem; margin-block: 0; padding: 0; color: var(--muted-foreground); font-size: 0.78rem; list-style: none }
.key li { margin: 0 }
.key li::before { display: inline-block; width: 0.6rem; height: 0.6rem; margin-inline-end: 0.35rem; border-radius: 50%; content: "" }
.of-trail::before { background: var(--gain) }
.of-candidates::before { background: var(--dot) }
.of-ruled-out::before { background: var(--faint) }

.frame { container-type: inline-size; margin-block-start: 0.5rem; background: none }

/* The room at the bottom is for the zoom buttons. */
.plot { width: 100cqw; padding: 0.8rem 1.5rem 4.5rem 3.3rem }
.plot svg { display: block; width: 100%; height: 24rem; overflow: visible }
.grid { stroke: var(--rule) }
.tick { fill: var(--muted-foreground); font-size: 0.72rem }
.across { text-anchor: middle }
.up { text-anchor: end }

.ruled-out { fill: var(--faint) }

/* The clear stroke makes a dot easier to hit. */
.candidate { fill: var(--dot); fill-opacity: 0.75; stroke: transparent; stroke-width: 6; cursor: pointer }
svg:hover .aimed, .picked { fill-opacity: 1; stroke: var(--foreground) }

/* Only a candidate's dot can be pressed. */
.grid, .tick, .ruled-out, .route { pointer-events: none }

.route line { stroke: var(--gain); stroke-width: 2 }
.route circle { fill: var(--gain); stroke: var(--sheet); stroke-width: 1.5 }
.route text { fill: var(--sheet); font-size: 10px; font-weight: 700; text-anchor: middle }

aside { display: grid; gap: 0.5rem; align-content: center; padding: 1rem; border-radius: var(--radius); background: var(--paper); --thumbnail-width: 13rem }
aside select { width: 100% }
h3 { margin: 0 }

@media (max-width: 50rem) {
  .atlas { grid-template-columns: minmax(0, 1fr) }
  .across:nth-of-type(odd) { opacity: 0 }
}

/* A theme's colors may be much alike, so the marks differ in size and shape too. */
@media (forced-colors: active) {
  .plot, .key { --gain: CanvasText; --dot: LinkText; --faint: GrayText; --sheet: Canvas }
  .candidate { fill-opacity: 1 }
  .ruled-out { fill: none; stroke: var(--faint) }

  .key li::before { forced-color-adjust: none }
  .of-trail::before { scale: 1.5 }
  .of-ruled-out::before { box-sizing: border-box; border: 2px solid var(--faint); background: none; scale: 0.8 }
}
