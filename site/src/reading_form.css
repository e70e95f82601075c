.reading-form { gap: 0.2rem; margin: 0 }
.figures { display: grid; grid-template-columns: minmax(0, 1fr) minmax(0, 1fr) auto; gap: 0.5rem; align-items: end }

/* A field is too narrow for its message, so that goes under the whole row. */
.figures > :global(div) { display: contents }
.figures :global(.field-error) { grid-column: 1 / -1; order: 1 }

.restart { display: flex; align-items: center; gap: 0.5rem; margin-block: 0.2rem; font-size: 0.82rem; font-weight: normal; color: var(--muted-foreground) }
.restart select { flex: 1; min-width: 0 }
output { min-height: 1lh; font-size: 0.82rem; color: var(--primary-text) }
details { padding: 0; border: 0 }
summary { padding-block: 0.2rem; font-size: 0.82rem; font-weight: normal; color: var(--muted-foreground) }
