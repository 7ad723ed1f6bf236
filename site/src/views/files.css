.open { display: grid; grid-template-columns: 100%; gap: 0.9rem; width: 36rem; max-width: 94vw }
.open > :global(*) { margin: 0 }

dl { display: grid; grid-template-columns: fit-content(35%) 1fr; gap: 0.3rem 1rem }
dt, dd { margin: 0; font-size: 0.875rem }
dt { color: inherit; font-weight: 700 }
dd { color: var(--muted-foreground) }

footer { display: flex; flex-wrap: wrap; justify-content: space-between; align-items: center }

.unreadable { display: flex; flex-wrap: wrap; align-items: center; gap: 0.5rem 1rem }
.unreadable p { flex: 1 1 20rem; margin: 0 }
