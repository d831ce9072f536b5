@import "stet/look";

@palette { color: #1d6f68; gray: warm }

/* Each view's own styles are beside it in src/. These are the ones that several views share. */
:root {
  --font-heading: "Iowan Old Style", "Palatino Linotype", Palatino, Georgia, "Liberation Serif", serif;
  --radius: 10px;
  --paper: light-dark(#f7f3ec, #181715);
  --sheet: light-dark(#fffefb, #23211e);
  --rule: light-dark(#e2dacb, #3b3833);
  --wall: light-dark(#f0dfbb, #2d2a24);
  --lamplight: light-dark(#fdf6e3, #5a5344);
  --gain: light-dark(#12665e, #74d6c7);
  --gain-wash: light-dark(#dff1ec, #173834);
  --loss: light-dark(#a53d17, #f5a583);
  --loss-wash: light-dark(#fbe9df, #42261a);
}

html { background: var(--paper) }

h2, p { margin: 0 }
h2 { font-family: var(--font-heading); font-size: 1.6rem; font-weight: 600; letter-spacing: -0.01em }

.gain { color: var(--gain) }
.loss { color: var(--loss) }

.eyebrow {
  color: var(--muted-foreground);
  font-size: 0.7rem;
  font-weight: 600;
  letter-spacing: 0.07em;
  text-transform: uppercase;
}

.part { display: grid; grid-template-columns: minmax(0, 1fr); gap: 0.8rem; margin-block-start: 1.2rem }
.notice { padding: 1.5rem; border: 1px dashed var(--rule); border-radius: var(--radius); color: var(--muted-foreground); text-align: center }

[role="tabpanel"] { padding-block-start: 1rem }
.panel { padding: 1rem; border: 1px solid var(--rule); border-radius: 16px; background: var(--sheet); --background: var(--sheet); --row-background: var(--sheet) }
