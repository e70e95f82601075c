.run-card { display: flex; flex-direction: column; gap: 0.75rem; margin: 0; padding: 1rem; border-top: 3px solid var(--label) }
.title { min-height: 4.1rem; align-content: start; display: grid; grid-template-columns: minmax(0, 1fr) auto; gap: 0.1rem 0.5rem; overflow-wrap: anywhere }
h2 { margin: 0; font-size: 1rem }
h2 a { color: inherit; font-weight: inherit; text-decoration-color: var(--border) }
h2 a:hover { color: var(--primary-text); text-decoration-color: currentColor }
.byline { grid-column: 1 / -1; margin: 0; font-size: 0.82rem }
.byline :global(.badge) { margin-inline-end: 0.4rem }
.byline :global(.request-badge + .forecast) { display: inline-block }
.empty { flex: 1; align-content: center }
dl { display: grid; grid-template-columns: 1fr 1fr; gap: 0.5rem; margin: 0 }
dl > div { display: block }
dt { font-size: 0.78rem; font-weight: normal; color: var(--muted-foreground) }
dd { margin: 0; font-size: 1.1rem; font-weight: 600; overflow-wrap: anywhere }
