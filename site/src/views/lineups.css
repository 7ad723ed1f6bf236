.lineups { display: grid; grid-template-columns: 18rem minmax(0, 1fr); align-items: start; gap: 1rem }

ol { margin: 0; padding: 0; list-style: none }
li, p { margin: 0 }

.index { position: sticky; top: 1rem; gap: 0.5rem }
.index h2 { font-size: 1.2rem }
.index ol { max-height: min(34rem, 100dvh - 7rem); margin-inline: -0.5rem; overflow: auto }

.index button {
  display: grid;
  justify-content: start;
  gap: 0;
  width: 100%;
  padding: 0.35rem 0.5rem;
  border-radius: var(--radius);
  font-size: 0.875rem;
  line-height: 1.3;
  text-align: start;
  outline-offset: -2px;
}

.index small { color: var(--muted-foreground) }
.index button:hover { background: var(--accent) }
.index [aria-current] { background: var(--accent); box-shadow: inset 3px 0 var(--primary); font-weight: 700 }
.index [aria-current] small { font-weight: 400 }

.lineup { gap: 0; padding-block: 0; outline: none }
#lineup-top { scroll-margin-bottom: 20rem }
.subject, .candidate { display: flex; align-items: center; gap: 0.5rem 0.9rem }
.portrait { flex: none; height: 4.5rem; padding: 0.2rem 0.4rem; border-radius: 0.6rem }
.facts { flex: 1; min-width: 0; font-size: 0.875rem; line-height: 1.35 }
.whereabouts, .judge, .noted { color: var(--muted-foreground) }
h3 { font-size: 1.1rem }

/* The cat stays in view while its candidates scroll past, so its words mustn't fill the screen. */
.subject {
  position: sticky;
  top: 0;
  z-index: 1;
  padding-block: 0.75rem;
  border-bottom: 2px solid var(--border);
  background: var(--card);
}

.subject .portrait { height: 6rem }
.subject .facts { max-height: 20dvh; overflow: auto }

.candidate { padding-block: 0.5rem; border-bottom: 1px solid var(--border) }

.marks { display: flex; gap: 0.4rem }
.mark { color: var(--verdict) }
.mark[aria-pressed="true"] { border-color: transparent; background: var(--verdict-fill); color: white }

.actions {
  position: sticky;
  bottom: 0;
  display: flex;
  flex-wrap: wrap;
  align-items: center;
  gap: 0.4rem 0.75rem;
  margin-top: -1px;
  padding-block: 0.75rem;
  border-top: 2px solid var(--border);
  background: var(--card);
}

.marked { flex: 1; color: var(--muted-foreground); font-size: 0.875rem; text-align: end }

/* A button that Tab comes to mustn't be left under the cat or the actions. */
.mark { scroll-margin-block: 11rem 8rem }

@media (max-width: 62rem) {
  .lineups { grid-template-columns: 100% }
  .index { position: static }
  .index ol { max-height: 7.5rem }
}

@media (max-width: 40rem) {
  .subject { padding-block: 0.5rem }
  .subject .portrait, .portrait { height: 4rem }
  .candidate { display: grid; grid-template-columns: auto minmax(0, 1fr) }
  .marks { grid-column: 1 / -1 }
  .mark { flex: 1 }
  .actions { display: grid; grid-template-columns: 1fr 1fr; gap: 0.4rem; padding-block: 0.5rem }
  .actions button { height: auto; min-height: 2.5rem; padding-inline: 0.25rem; font-size: 0.8rem; white-space: normal }
  .marked { font-size: 0.8rem; line-height: 1.25; text-align: start }
}
