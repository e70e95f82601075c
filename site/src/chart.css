.chart { height: 10.5rem; padding: 0.25rem 0 1.4rem; font-size: 0.72rem; color: var(--muted-foreground) }
.chart.large { height: 19rem; font-size: 0.8rem }
.sparkline { position: relative; width: 7rem; height: 2.25rem }
.plot { position: relative; height: 100% }
.plot > *, .sparkline > * { position: absolute }

svg { inset: 0; width: 100%; height: 100%; overflow: visible; pointer-events: none }
line { stroke: var(--label); stroke-width: 2; stroke-linecap: round; vector-effect: non-scaling-stroke }

.judged { inset-block: 0; right: 0; border-radius: 0.3rem; background: color-mix(in srgb, var(--label) 10%, transparent) }
.error-tick { inset-inline: 0; border-top: 1px solid color-mix(in srgb, var(--border) 70%, transparent) }
.error-tick span { position: absolute; right: calc(100% + 0.4rem); translate: 0 -50%; white-space: nowrap }
.step-tick { top: calc(100% + 0.2rem); translate: -50% }
.target { inset-inline: 0; border-top: 1.5px dashed var(--primary-text); color: var(--primary-text) }
.target span { position: absolute; bottom: 0.1rem; left: 0.2rem }

.restart { inset-block: 0; translate: -50%; border-left: 2px dotted var(--muted-foreground) }
.restart.new_attempt { border-left-style: solid }
.sparkline > .restart { border-left-width: 1px }

.dot { width: 0.8em; height: 0.8em; border: 2px solid var(--label); border-radius: 50%; background: var(--card) }
.dot.new-low { background: var(--label) }
.plot > .dot, .sparkline > .dot { translate: -50% -50% }
.sparkline > .dot { width: 5px; height: 5px }

/* This gives the pointer more to aim at. */
.plot > .dot::after { content: ""; position: absolute; inset: -0.7rem }
.restart[data-tip]::after { content: ""; position: absolute; inset: 0 -0.3rem }

.key { display: flex; flex-wrap: wrap; justify-content: center; gap: 0.25rem 1.25rem; padding: 0; font-size: 0.8rem; color: var(--muted-foreground) }
.key li { display: flex; align-items: center; gap: 0.4rem; margin: 0 }
.key .judged { width: 1.3rem; height: 0.9rem }
.key .restart { height: 1rem }
