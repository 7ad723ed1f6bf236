.cards { display: grid; grid-template-columns: repeat(auto-fill, minmax(14rem, 1fr)); gap: 0.75rem }

.cat {
  display: grid;
  grid-template: auto auto 1fr auto / 100%;
  gap: 0.35rem;
  padding: 0 0.7rem 0.6rem;
  overflow: hidden;
  border: 1px solid var(--border);
  border-radius: 0.6rem;
  outline: none;
}

.cat:hover, .cat:focus-within { border-color: var(--range) }

.portrait {
  position: relative;
  display: flex;
  justify-content: center;
  height: 7.5rem;
  margin: 0 -0.7rem;
  padding-top: 0.4rem;
  border-bottom: 5px solid var(--range);
}

.portrait .badge { position: absolute; top: 0.4rem; left: 0.4rem }

dl { display: grid; grid-template-columns: fit-content(40%) 1fr; align-content: start; gap: 0.1rem 0.6rem; margin: 0 }
dt, dd { margin: 0; font-size: 0.8rem; font-weight: 400 }
dt, .ids { color: var(--muted-foreground) }
.range-size { font-weight: 700 }
.ids { margin: 0; font: 0.7rem/1.4 ui-monospace, "Liberation Mono", monospace }

.ranges { --range-opacity: 0.16 }

/* The zoom buttons go under the map, where they cover no camera. */
.zoom { margin-bottom: -0.5rem; padding-bottom: 2.9rem }

.picked { --range-opacity: 0.5 }
.faded { opacity: 0.15 }

.unassigned { display: grid; gap: 0.4rem; max-height: 16rem; margin: 0; padding: 0; overflow: auto; list-style: none }
.unassigned li { margin: 0 }
.unassigned button { justify-content: start; width: 100%; border-radius: var(--radius); font-size: 0.875rem }
.unassigned button:hover { background: var(--accent) }

@media (min-width: 62.01rem) {
  aside { position: sticky; top: 1rem }
}

@media (max-width: 62rem) {
  .with-sidebar > aside { display: contents }
  .ranges { order: -1 }
}
