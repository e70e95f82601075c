.search { width: 13rem }
.tallies { display: grid; grid-template-columns: repeat(5, 1fr); gap: 0.75rem }
.tally { display: flex; align-items: center; gap: 0.6rem; padding: 0.6rem 0.9rem; border-radius: var(--radius); color: var(--label); font-weight: 500; background: color-mix(in srgb, var(--label) 9%, var(--card)) }
.tally strong { font-size: 1.6rem; line-height: 1.2 }
.tally span { flex: 1; text-align: start }
.tally:hover { background: color-mix(in srgb, var(--label) 15%, var(--card)) }
.tally[aria-pressed=true] { background: var(--label); color: var(--card) }

/* It's outlined like the badges that it counts, since it isn't a label. */
.tally.is-asked { --label: var(--foreground); border: 1px solid var(--muted-foreground) }
.tally.is-asked:not(:hover, [aria-pressed=true]) { background: none }

@media (max-width: 58rem) {
  .tallies { grid-template-columns: repeat(4, 1fr) }
  .tally.is-asked { grid-column: 1 / -1 }
}

@media (max-width: 44rem) {
  .tallies { grid-template-columns: 1fr 1fr; gap: 0.5rem }
}
