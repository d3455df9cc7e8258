.paste { width: min(62rem, 100vw - 2rem); max-width: none; }
form { max-width: none; }
.sides { display: grid; grid-template-columns: minmax(0, 3fr) minmax(0, 2fr); gap: 1.5rem; }
.side { display: grid; grid-template-columns: minmax(0, 1fr); gap: .5rem; align-content: start; }
h3 { margin: 0; font-size: .95rem; }

textarea, .too-long { height: 15rem; margin: 0; }
textarea { field-sizing: fixed; font: .8rem/1.5 ui-monospace, monospace; white-space: pre; }
.too-long { display: grid; place-items: center; border-radius: var(--radius); background: var(--muted); }

.mistakes { padding-left: .75rem; border-left: 3px solid; color: var(--destructive); font-size: .85rem; }
.mistakes p { margin: .15rem 0; overflow-wrap: anywhere; }

@media (max-width: 45rem) {
  .sides { grid-template-columns: minmax(0, 1fr); }
  textarea, .too-long { height: 7rem; }
}
