.headline { display: grid; gap: .6rem; align-content: center; }
.figure { display: flex; flex-wrap: wrap; align-items: center; gap: .5rem 1.25rem; }
#shift { display: grid; padding-left: 1.25rem; border-left: 1px solid #ffffff40; }
#shift strong { font-size: 1.1rem; font-variant-numeric: tabular-nums; }
#shift button { font-size: inherit; }
p { margin: 0; }

output {
  font-size: clamp(2.6rem, 5vw, 3.9rem);
  font-weight: 750;
  font-variant-numeric: tabular-nums;
  letter-spacing: -.035em;
  line-height: 1;
}

.large { height: .9rem; }
.legend { display: flex; flex-wrap: wrap; gap: .4rem clamp(1rem, 3vw, 2.5rem); margin: 0; }
.legend div { display: block; }
dt { display: flex; align-items: center; gap: .4rem; color: var(--foreground); font-size: .85rem; }
dt::before { content: ""; width: .7rem; height: .7rem; border-radius: 2px; background: var(--fill); }
dd { margin: 0; color: var(--muted-foreground); font-size: .85rem; }
dd strong { color: var(--foreground); font-size: 1.15rem; }

@media (max-width: 30rem) {
  #shift { width: 100%; padding: 0; border: 0; }
}
