.choices { display: grid; grid-template-columns: 1fr 1fr; gap: 0.75rem }

.choice {
  justify-content: center;
  gap: 0.75rem;
  height: auto;
  padding: 0.6rem 1rem;
  border: 0;
  background: var(--verdict-fill);
  color: white;
  font-size: 1.05rem;
}

.choice:hover { filter: brightness(1.12) }
.choice span { display: grid; text-align: start; line-height: 1.25 }
.choice small { color: inherit; font-weight: 400 }

.up-next { margin: -0.25rem -0.5rem; padding: 0; list-style: none; outline: none }
.up-next li { margin: 0 }

.up-next button {
  display: flex;
  justify-content: space-between;
  align-items: baseline;
  gap: 0.75rem;
  width: 100%;
  padding: 0.4rem 0.5rem;
  border-radius: var(--radius);
  font-size: 0.875rem;
  text-align: start;
}

.up-next button:hover { background: var(--accent) }
.up-next em, .up-next small { color: var(--muted-foreground); white-space: nowrap }

.finished { justify-items: center; padding-block: 2.5rem; text-align: center }
.finished h2 { font-size: 2rem }

@media (max-width: 40rem) {
  .choice { gap: 0.4rem; padding-inline: 0.4rem; font-size: 0.95rem }
}
