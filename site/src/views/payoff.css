p, figure { margin: 0; }
strong { font-size: 1.2rem; }
figure { display: grid; gap: .3rem; }
figure small { display: flex; justify-content: space-between; }

.plot {
  position: relative;
  border-top: 1px dashed var(--border);
  border-bottom: 1px solid var(--muted-foreground);
}

svg { display: block; width: 100%; height: 7rem; overflow: visible; }
polygon { fill: var(--borrowed); opacity: .55; }
polyline { fill: none; stroke: var(--counted); stroke-width: 2.5; vector-effect: non-scaling-stroke; }

.reached {
  position: absolute;
  width: 15px;
  aspect-ratio: 1;
  translate: -50% 50%;
  border: 3px solid var(--counted);
  border-radius: 50%;
  background: var(--borrowed);
}

@media (max-width: 60rem) {
  aside { order: -1; }
}
