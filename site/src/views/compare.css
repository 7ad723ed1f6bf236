.compare { display: grid; grid-template-columns: 100%; gap: 0.75rem; width: 48rem; max-width: 94vw }
.compare > :global(*) { margin: 0 }
header { display: flex; flex-wrap: nowrap; justify-content: space-between; align-items: start; gap: 1rem }
header button { flex: none }
.pickers { display: grid; grid-template-columns: repeat(2, minmax(0, 1fr)); gap: 0.75rem }
.pickers :global(input) { width: 100% }
.known { font-weight: 600; text-align: center }
