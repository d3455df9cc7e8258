h2 { margin: 0; font-size: .95rem; overflow-wrap: anywhere; }
#loans { margin: 0; color: var(--muted-foreground); font-size: .85rem; }
#loans.lends { color: var(--borrowed-text); }

/* The climb is drawn as a line on a transit map, with a stop for each ancestor. */
.climb { margin: 0; padding: 0; list-style: none; }

.climb li {
  --track: var(--border);
  position: relative;
  display: flex;
  align-items: center;
  justify-content: space-between;
  gap: .5rem;
  height: 1.9rem;
  margin: 0;
  padding: 0 .6rem 0 2.1rem;
  border-radius: 1rem;
}

.climb li::before, .climb li::after { content: ""; position: absolute; left: 1rem; translate: -50% -50%; }
.climb li + li::before { top: 0; width: 5px; height: 100%; background: var(--track); }

.climb li::after {
  z-index: 1;
  top: 50%;
  box-sizing: border-box;
  width: 13px;
  aspect-ratio: 1;
  border: 3px solid var(--track);
  border-radius: 50%;
  background: var(--background);
}

.climb button { display: block; flex-shrink: 1; min-width: 0; overflow: hidden; text-overflow: ellipsis; white-space: nowrap; }
.climb button:hover { text-decoration: underline; }
.climb small { color: var(--muted-foreground); white-space: nowrap; }
.climb .beyond { color: var(--muted-foreground); }
.climb .passed { --track: var(--borrowed); }
.climb .source { background: var(--borrowed-wash); font-weight: 650; }
.climb .source small { color: inherit; }
.climb .source::after { width: 19px; border-color: var(--counted); background: var(--borrowed); }
.climb .source.home { background: var(--muted); }
.climb .source.home::after { background: var(--own); }

.sum { display: grid; grid-template-columns: 1fr; gap: .2rem; margin: 0; font-variant-numeric: tabular-nums; }
.sum div { display: flex; justify-content: space-between; gap: 1rem; }
dt { display: flex; align-items: center; gap: .5rem; color: inherit; font-weight: inherit; }
dt::before { content: ""; width: .7rem; height: .7rem; border-radius: 2px; background: var(--fill); }
dd { margin: 0; }
.sum .total { padding-top: .3rem; border-top: 1px solid var(--foreground); font-weight: 700; }
