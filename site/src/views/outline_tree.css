.outline {
  container-type: inline-size;
  overflow: hidden;
  border: 1px solid var(--border);
  border-radius: var(--radius);
}

.rows { max-height: max(26rem, 100dvh - 11rem); padding: .25rem; scrollbar-gutter: stable; }
.tree-line { height: auto; min-height: 1.75rem; }

/* The columns are measured from the right, so that they line up at any depth. */
.line {
  display: grid;
  flex: 1;
  grid-template-columns: minmax(0, 1fr) 7rem 5.2rem 3.5rem 37.5cqw;
  gap: 0 .75rem;
  align-items: center;
  min-width: 0;
  padding-block: .25rem;
  font-variant-numeric: tabular-nums;
}

.headings {
  padding: .55rem .75rem;
  overflow: hidden;
  scrollbar-gutter: stable;
  border-bottom: 1px solid var(--border);
}

.name { display: flex; flex-wrap: wrap; align-items: center; gap: 0 .4rem; min-width: 0; }
.words { overflow: hidden; text-overflow: ellipsis; }
.branch .words, .branch .total { font-weight: 650; }
.trips, .total { text-align: right; }
.rows .basis { color: var(--muted-foreground); font-size: .8rem; line-height: 1.2; overflow-wrap: anywhere; white-space: normal; }
.rows .basis.borrows { color: var(--borrowed-text); }
.rows .basis.missing { color: var(--destructive); }

.lender {
  padding: 0 .4rem;
  border-radius: 1rem;
  background: var(--borrowed);
  color: var(--night);
  font-size: .68rem;
  font-weight: 650;
  line-height: 1.5;
}

@container (max-width: 44rem) {
  .line { grid-template-columns: minmax(0, 1fr) auto 4rem; }
  .line .bar, .branch .basis, .headings .basis { display: none; }
  .headings { grid-template-columns: 1fr auto auto; }
  .basis { grid-column: 1 / -1; }
}
