.pair { display: grid; grid-template-columns: 1fr 1fr; gap: 0.75rem }
.side { display: grid; align-content: start; gap: 0.5rem; min-width: 0; margin: 0 }

figcaption { display: grid; color: var(--muted-foreground); font-size: 0.875rem; text-align: start }
figcaption strong { color: var(--side); font: 700 1.1rem/1.3 var(--font-heading) }
