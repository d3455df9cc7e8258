.method, .levels, .minimum { display: flex; flex-wrap: wrap; align-items: center; gap: .6rem .75rem; }

.method {
  justify-content: space-between;
  padding: .7rem var(--gutter);
  border-bottom: 1px solid var(--border);
  background: var(--muted);
}

.levels { outline: none; }

/* The clip hides the line to a level that begins a row. */
.levels :global(ul) { display: flex; flex-wrap: wrap; gap: .5rem .9rem; min-height: 0; overflow-x: clip; }

.levels :global(li) {
  position: relative;
  gap: .1rem;
  padding: .1rem .3rem;
  border: 2px solid var(--counted);
  border-radius: 2rem;
  background: var(--background);
}

/* The levels are joined like stops on a line. */
.levels :global(li + li)::before {
  content: "";
  position: absolute;
  inset: calc(50% - 2px) 100% auto auto;
  width: calc(.9rem + 3px);
  height: 4px;
  background: var(--counted);
}

.level-name { font-weight: 600; }
.levels button { border-radius: 2rem; }
.unused { border: 1px dashed var(--muted-foreground); background: none; box-shadow: none; }

.minimum { flex-wrap: nowrap; }
input[type=range] { width: 9rem; min-width: 0; }
#minimum { width: 3.4rem; font-weight: 650; text-align: center; }

@media (max-width: 86rem) {
  input[type=range] { width: 6rem; }
}

@media (max-width: 79rem) {
  .levels small { display: none; }
}
