.clocks {
  display: grid;
  grid-template-columns: 100%;
  gap: 0.5rem;
  padding-block: 0.75rem;
  border-block: 1px solid var(--border);
  font-size: 0.875rem;
}

.clocks > *, form > * { margin: 0 }
h3 { font-size: 1rem }

form { display: grid; grid-template-columns: minmax(0, 1fr) 4.5rem 7.5rem; align-items: end; gap: 0.5rem }
input, select { width: 100%; min-width: 0 }
footer { grid-column: 1 / -1; padding: 0; border: 0 }

footer, .correction { display: flex; flex-wrap: nowrap; justify-content: space-between; align-items: center; gap: 0.75rem }
.correction span { font-weight: 600 }
button { flex: none }

@media (max-width: 30rem) {
  form { grid-template-columns: 1fr 1fr }
  label:first-child { grid-column: 1 / -1 }
}
