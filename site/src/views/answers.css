ol, ul { margin: 0; padding: 0; list-style: none; outline: none }

.entry {
  display: grid;
  grid-template-columns: minmax(0, 1fr) 20rem 10.5rem;
  align-items: center;
  gap: 0.5rem 1.25rem;
  margin: 0;
  padding-block: 0.5rem;
  border-top: 1px solid var(--border);
  font-size: 0.875rem;
}

.start { margin-bottom: -0.9rem }
.start .about { display: block; color: var(--muted-foreground) }

.about { display: grid; grid-template-columns: 1.5rem 1fr 6rem 1fr; align-items: center; gap: 0.5rem }
.position { color: var(--muted-foreground); font-weight: 700; white-space: nowrap }
.verdict { display: flex; align-items: center; gap: 0.25rem; color: var(--verdict); font-weight: 700 }
.revise { display: flex; grid-column: -2; justify-content: end }

.count-bar { display: grid; grid-template-columns: 1fr 7.5rem; align-items: center; gap: 0.6rem }
.scale { display: flex; height: 1.1rem; border-radius: 0.3rem; background: var(--secondary) }
.scale span { border-radius: inherit; background: #e0ac2b }

@media (max-width: 62rem) {
  .entry { grid-template-columns: minmax(0, 1fr) 10.5rem; column-gap: 0.25rem }
  .about { grid-column: 1 / -1 }
}

@media (max-width: 40rem) {
  .about { grid-template-columns: 1.5rem 1fr; gap: 0.25rem }
  .count-bar { grid-template-columns: 1fr 5.25rem }
  .position { grid-row: span 3; align-self: start }
}
