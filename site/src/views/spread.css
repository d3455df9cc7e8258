figure { display: grid; gap: .3rem; margin: 0; }
figcaption { margin: 0 0 .3rem; color: var(--muted-foreground); font-size: .85rem; }
b { color: var(--foreground); }
small { display: flex; justify-content: space-between; }
details { padding: 0; border: 0; color: var(--muted-foreground); font-size: .85rem; }
summary { padding: .2rem 0; font-weight: inherit; }
ul { margin: 0; padding: 0; list-style: none; }

.bins {
  position: relative;
  display: flex;
  align-items: end;
  gap: 1px;
  height: 3.25rem;
  border-bottom: 1px solid var(--muted-foreground);
}

.bin { flex: 1; border-radius: 2px 2px 0 0; background: var(--counted); }
.mark { position: absolute; inset-block: -.3rem; width: 3px; translate: -50%; background: var(--borrowed); }
