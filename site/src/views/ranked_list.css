#needs > p { margin: 0; font-size: .85rem; }
#needs :global(thead th) { white-space: normal; }
.need { display: grid; grid-template-columns: auto 1fr; gap: 0 .75rem; align-items: center; padding-block: .2rem; }
.need button { justify-self: start; font-weight: 600; text-align: start; white-space: normal; }
.need button, .need small { overflow-wrap: anywhere; }
.need button:hover { text-decoration: underline; }
.need small { font-weight: 400; }

.rank {
  display: grid;
  grid-row: span 2;
  place-items: center;
  min-width: 1.8rem;
  height: 1.8rem;
  border-radius: 1rem;
  background: var(--muted);
  font-size: .8rem;
  font-weight: 700;
}

.rank.taken { background: var(--borrowed); color: var(--night); }
