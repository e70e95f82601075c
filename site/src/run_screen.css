hgroup { overflow-wrap: anywhere }
.verdict { display: flex; flex-wrap: wrap; align-items: center; gap: 0.25rem 0.6rem; max-width: none }
.run-parts { display: grid; grid-template-columns: minmax(0, 1fr); gap: 1.5rem; align-items: start }
.beside:empty { display: none }
.stats { display: grid; grid-template-columns: repeat(auto-fit, minmax(8rem, 1fr)); gap: 1rem }
.stats dt + dd { font-size: 1.35rem; overflow-wrap: anywhere }

@media (min-width: 62rem) {
  .run-parts:has(.beside > :global(*)) { grid-template-columns: minmax(0, 1fr) 22rem; grid-template-rows: auto 1fr }
  .beside { grid-area: 1 / 2 / span 2 }
}
