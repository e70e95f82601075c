@import "stet/look";

/* The build works out the page's colors from this one. `stet doc PAGE-PARTS.look` has the other settings, and the classes. */
@palette { color: #1d4f9c; gray: cool }

/* A label's color, for whatever is drawn inside. */
.is-improving { --label: light-dark(#0b7552, #4cd3a0) }
.is-swinging { --label: light-dark(#9c5700, #f2b24c) }
.is-stalled { --label: light-dark(#bb2540, #ff8a9b) }
.is-unwatched { --label: light-dark(#665a99, #b4a9e6) }
.is-converged { --label: var(--primary-text) }
.is-stopped { --label: var(--muted-foreground) }
.label-badge { border-color: transparent; color: var(--label); background: color-mix(in srgb, var(--label) 11%, var(--card)) }
.request-badge { border: 1px solid var(--muted-foreground); border-radius: 1rem; background: none }

/* A name may have nowhere to break, as a job file's hasn't. Give a table's column of them the class `name`. */
h2, p, .name, .toasts, [popover] { overflow-wrap: anywhere }
.my-name { max-width: 12rem; overflow: hidden; text-overflow: ellipsis }

.shell nav .badge { border-radius: 1rem; font-weight: 600; color: var(--primary-foreground); background: var(--primary) }
.run-cards { display: grid; grid-template-columns: repeat(auto-fill, minmax(min(20rem, 100%), 1fr)); gap: 1rem; padding: 0; list-style: none }
.timeline { display: grid; gap: 0.9rem; margin: 0; padding: 0; list-style: none }
.timeline li { margin: 0; padding-left: 0.75rem; border-left: 2px solid var(--border) }
.timeline p { margin: 0; white-space: pre-line; overflow-wrap: anywhere }
.columns { align-items: start }
.field-pair { display: grid; grid-template-columns: repeat(2, minmax(0, 1fr)); gap: 0.75rem }


.sign-in { width: 100%; max-width: 24rem; margin-inline: auto }
.signed-out { visibility: hidden }
.sign-in-again { width: 26rem; border: 0; background: none; box-shadow: none }
.sign-in-again[open] { display: grid; gap: 1rem }
.sign-in-again > .row { order: -1 }
.sign-in-again::backdrop { background: var(--background) }
