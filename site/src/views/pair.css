.pair { display: grid; grid-template-columns: 1fr 1fr; gap: 0.75rem }
.side { display: grid; align-content: start; gap: 0.5rem; min-width: 0; margin: 0 }

figcaption { display: grid; color: var(--muted-foreground); font-size: 0.875rem; text-align: start }
figcaption strong { color: var(--side); font: 700 1.1rem/1.3 var(--font-heading) }

.frame {
  display: grid;
  grid-template-rows: clamp(7.5rem, 24vh, 13rem) auto;
  justify-items: center;
  padding-top: 0.6rem;
  overflow: hidden;
  border-bottom: 4px solid var(--side);
  border-radius: 0.6rem;
  animation: flash 0.4s ease-out;
}

/* This is the strip that a trail camera prints along the bottom of its pictures. */
.stamp {
  display: flex;
  flex-wrap: wrap;
  justify-content: space-between;
  gap: 0 0.75rem;
  width: 100%;
  margin: 0.25rem 0 0;
  padding: 0.25rem 0.6rem;
  background: #060b08;
  color: #d9e2da;
  font: 0.75rem/1.4 ui-monospace, "Liberation Mono", monospace;
}

.stamp b { color: var(--eyeshine) }

.line { display: flex; align-items: center; gap: 0.6rem; min-width: 0; text-align: start }
.thumb { flex: none; height: 2.75rem; padding: 0.15rem 0.3rem; border-radius: 0.45rem }
.words { display: grid; line-height: 1.3 }
.words small { color: var(--muted-foreground) }

@keyframes flash { from { filter: brightness(1.9) } }

@media (prefers-reduced-motion: reduce) {
  .frame { animation: none }
}

@media (max-width: 40rem) {
  .frame { grid-template-rows: 7.5rem auto }
  .stamp { flex-direction: column; font-size: 0.7rem }
}
