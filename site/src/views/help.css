.help { display: grid; grid-template-columns: 100%; gap: 0.75rem; width: 38rem; max-width: 94vw }
.help > :global(*) { margin: 0 }
ul { display: grid; gap: 0.4rem; padding-left: 1.1rem }
li { margin: 0 }
h2 { outline: none }
