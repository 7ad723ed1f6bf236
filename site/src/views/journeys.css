.speed { display: flex; justify-content: space-between; align-items: center; gap: 1rem; font-size: 0.875rem }
.speed select { flex: none; width: auto }

.rejected { fill: none; stroke: var(--destructive); stroke-width: 3; stroke-dasharray: 9 7 }

.journeys { margin: -0.25rem -0.5rem; padding: 0; list-style: none }
.journeys li { margin: 0 }

.journeys button {
  display: grid;
  justify-content: start;
  gap: 0;
  width: 100%;
  padding: 0.45rem 0.5rem;
  border-radius: var(--radius);
  font-size: 0.875rem;
  text-align: start;
}

.journeys button:hover { background: var(--accent) }
.journeys small { color: var(--muted-foreground) }
.trip { color: var(--destructive) }
