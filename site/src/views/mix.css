.mix { display: flex; min-height: .5rem; overflow: hidden; border-radius: 1rem; background: var(--muted); }
.mix span { background: var(--fill); transition: width var(--pace); }
