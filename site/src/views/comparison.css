.panel { box-sizing: content-box }
.panel :global(#comparison) { margin-inline: 0; padding-inline: 0 }

th { height: auto; vertical-align: top }

.heading { display: grid; grid-template-columns: minmax(0, 1fr); gap: 0.1rem; padding-block: 0.4rem; width: 100%; text-align: start; white-space: normal; --thumbnail-width: 6.5rem }
.heading b { color: var(--foreground) }
.heading:hover b { text-decoration: underline }

.entry { display: grid; line-height: 1.3 }
.entry b { display: flex; align-items: center; gap: 0.35rem }
small:not(.gain, .loss) { color: var(--muted-foreground) }

.comparison :global(:is(th, td):has(.present)) { background: var(--gain-wash) }

@media (forced-colors: active) {
  .heading { padding-inline: 0.3rem }
  .heading.present { forced-color-adjust: none; outline-color: CanvasText; background: Highlight; color: HighlightText }
  .heading.present :is(b, small) { color: inherit }
}
