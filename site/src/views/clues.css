.markings { display: grid; gap: 0.4rem }
h3 { color: var(--muted-foreground); font: 400 0.8rem var(--font-sans); text-align: center }
ul { display: grid; gap: 0.15rem; margin: 0; padding: 0 }

li {
  display: grid;
  grid-template-columns: 1fr 7.5rem 1fr;
  align-items: center;
  margin: 0;
  font-size: 0.875rem;
}

.marking { text-align: center }
.share { display: flex; align-items: center; gap: 0.5rem }
.share small { color: var(--muted-foreground); font-variant-numeric: tabular-nums; white-space: nowrap }
.track { display: flex; flex: 1; height: 0.5rem; border-radius: 1rem; background: var(--secondary) }
.track span { border-radius: inherit; background: var(--side) }
.left .track { justify-content: end }
.share.right { flex-direction: row-reverse }

.sided { --range: var(--side) }
.journey { margin: 0; color: var(--muted-foreground); font-size: 0.875rem }
