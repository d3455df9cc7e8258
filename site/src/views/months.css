select { width: auto; }
.routes { max-height: max(20rem, 100dvh - 8rem); }
#months :global(thead th) { white-space: pre; }
#months :global(tr[aria-rowindex="2"]) { --row-background: var(--muted); font-weight: 650; }

/* A long name wraps, so that the column that's pinned leaves room for the figures. */
.route { display: block; width: max-content; max-width: min(16rem, 30vw); overflow-wrap: anywhere; white-space: normal; }

p { margin: 0; }
