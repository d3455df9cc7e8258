select { width: auto; }

/* Figures would show through the box's padding as they scroll under the routes. */
.routes { max-height: max(20rem, 100dvh - 8rem); margin-inline: 0; padding-inline: 0; }

#months :global(:is(th, td)) { height: auto; padding: .35rem .5rem; font-size: .82rem; }
#months :global(thead th) { white-space: pre; }
#months :global(tr[aria-rowindex="2"]) { --row-background: var(--muted); font-weight: 650; }

/* A long name wraps, so that the column that's pinned leaves room for the figures. */
.route { display: block; width: max-content; max-width: min(16rem, 30vw); overflow-wrap: anywhere; white-space: normal; }

p { margin: 0; }
