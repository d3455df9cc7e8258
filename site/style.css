@import "stet/look";

@palette { color: #14608c; buttons: ink }

:root {
  --gutter: max(1rem, 3vw, (100vw - 84rem) / 2);
  --night: #0d2436;
  --pace: .35s;
}

/* One color for each way that a boarding can be known, wherever it's shown. */
:root, .dark {
  --counted: light-dark(#123f5e, #eaf4fb);
  --own: light-dark(#58a9d6, #4ba3d6);
  --borrowed: #f5a623;
  --borrowed-text: light-dark(#8a4f00, #ffc561);
  --borrowed-wash: light-dark(#fff5e2, #33270f);
}

.counted { --fill: var(--counted); }
.own { --fill: var(--own); }
.borrowed { --fill: repeating-linear-gradient(135deg, var(--borrowed) 0 4px, #d9860a 4px 6px); }

.eyebrow {
  margin: 0;
  color: var(--muted-foreground);
  font-size: .72rem;
  font-weight: 650;
  letter-spacing: .08em;
  text-transform: uppercase;
}

.with-aside { display: grid; grid-template-columns: minmax(0, 1fr); gap: 1rem; align-items: start; }

.with-aside > aside {
  display: grid;
  grid-template-columns: minmax(0, 1fr);
  gap: .8rem;
  padding: .9rem 1.1rem;
  border: 1px solid var(--border);
  border-radius: var(--radius);
}

@media (width > 60rem) {
  .with-aside { grid-template-columns: minmax(0, 1fr) 21rem; }
  .with-aside > aside { position: sticky; top: 1rem; }
}

/* A refusal appears as the pointer goes down elsewhere, and mustn't take that click. */
:root:active #notices:not(:active), :root:active #notices:not(:active) * { pointer-events: none; }

@media (prefers-reduced-motion: reduce) {
  :root { --pace: 0s; }
}
