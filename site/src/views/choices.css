.choices { display: grid; grid-template-columns: 1fr 1fr; gap: 0.75rem }

.choice {
  justify-content: center;
  gap: 0.75rem;
  height: auto;
  padding: 0.6rem 1rem;
  border: 0;
  background: var(--verdict-fill);
  color: white;
  font-size: 1.05rem;
}

.choice:hover { filter: brightness(1.12) }
.choice span { display: grid; text-align: start; line-height: 1.25 }
.choice small { color: inherit; font-weight: 400; white-space: normal }

@media (max-width: 40rem) {
  .choice { gap: 0.4rem; padding-inline: 0.4rem; font-size: 0.95rem }
}
