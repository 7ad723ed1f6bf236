.cluster {
  display: grid;
  grid-template-columns: repeat(2, minmax(0, 1fr));
  align-items: center;
  gap: 0.75rem 1.5rem;
  padding-top: 0.9rem;
  border-top: 1px solid var(--border);
}

ul { margin: 0; padding: 0; list-style: none }
.findings { display: grid; justify-items: start; gap: 0.4rem; font-size: 0.85rem }
.findings li { margin: 0 0 0.15rem }

.strands { display: grid; grid-template-columns: 35% 30% 35%; align-items: center }
.strands svg { width: 100% }

.strand {
  fill: none;
  stroke: var(--range, var(--border));
  opacity: 0.85;
  vector-effect: non-scaling-stroke;
}

/* The gap has to be the `box_gap` of strands.stet. */
.names { display: grid; grid-template-columns: 100%; gap: 6px }

.names li {
  display: flex;
  justify-content: space-between;
  align-items: center;
  gap: 0.25rem;
  margin: 0;
  padding: 0 0.5rem;
  border-radius: 0.3rem;
  background: var(--secondary);
  font-size: 0.85rem;
  font-weight: 600;
}

.names span { overflow: hidden; text-overflow: ellipsis; white-space: nowrap }
.names small { flex: none; color: var(--muted-foreground); font-weight: 400 }
.names .unplaced { border: 1px dashed var(--input); background: none; font-weight: 400 }

@media (max-width: 40rem) {
  .cluster { grid-template-columns: 100% }
}
