p { margin: 0; }
details { padding: 0 1rem; border: 0; border-radius: var(--radius); background: var(--borrowed-wash); }
ul { max-height: 12rem; margin: 0 0 .75rem; padding: 0; overflow: auto; list-style: none; }
