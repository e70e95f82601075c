.cell { padding-block: 0.3rem }
small { display: block; max-width: 15rem; font-weight: normal; color: var(--muted-foreground) }
.cell :global(.label-badge) { margin-inline-end: 0.3rem }
.excerpt { display: -webkit-box; -webkit-box-orient: vertical; -webkit-line-clamp: 2; overflow: hidden }

/* A dialog inherits its text's layout from the cell that opens it. */
.cell :global(dialog) { text-align: start; white-space: normal }
