figure { display: grid; grid-template-rows: auto 1fr; gap: .4rem; margin: 0; }
figcaption { display: flex; flex-wrap: wrap; align-items: baseline; justify-content: space-between; gap: 0 1rem; margin: 0; }
figcaption small { font-size: .75rem; }

.plot {
  position: relative;
  min-height: 9.5rem;
  margin: .9rem 1rem 1.4rem 2.3rem;
  color: var(--muted-foreground);
  font-size: .72rem;
  white-space: nowrap;
}

.plot span, .dot { position: absolute; }
.rule { inset-inline: 0; border-top: 1px solid #ffffff1a; }
.rule span { right: calc(100% + .6rem); translate: 0 -50%; }
.tick { top: calc(100% + .45rem); translate: -50%; }

.truth { inset-block: 0; border-left: 1.5px dashed; color: #6fe0b0; }
.truth span { top: .1rem; left: .4rem; cursor: help; }

.dot, .here {
  aspect-ratio: 1;
  translate: -50% 50%;
  border-radius: 50%;
  transition: left var(--pace), bottom var(--pace), scale .1s;
}

.dot { width: 11px; min-height: 0; padding: 0; border: 1px solid var(--night); background: var(--own); }
.dot:hover { z-index: 2; scale: 1.6; }
.dot.baseline { z-index: 1; background: white; }

.here { z-index: 1; width: 21px; border: 3px solid var(--borrowed); pointer-events: none; }

.here span {
  bottom: calc(100% + 3px);
  left: 50%;
  translate: -50%;
  color: var(--borrowed);
  font-weight: 700;
  text-shadow: 0 0 4px var(--night), 0 0 4px var(--night);
}

@media (max-width: 40rem) {
  .tick:nth-child(even) { display: none; }
}
