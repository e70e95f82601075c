.request { display: flex; flex-wrap: wrap; align-items: center; gap: 1rem; border-color: var(--primary) }
.request > .stack { flex: 1 1 20rem; --gap: 0.6rem }
