.up-next { margin: -0.25rem -0.5rem; padding: 0; list-style: none; outline: none }
.up-next li { margin: 0 }

.up-next button {
  display: flex;
  justify-content: space-between;
  align-items: baseline;
  gap: 0.75rem;
  width: 100%;
  padding: 0.4rem 0.5rem;
  border-radius: var(--radius);
  font-size: 0.875rem;
  text-align: start;
}

.up-next button:hover { background: var(--accent) }
.up-next em, .up-next small { color: var(--muted-foreground); white-space: nowrap }

.finished { justify-items: center; padding-block: 2.5rem; text-align: center }
.finished h2 { font-size: 2rem }

.gallery { display: flex; flex-wrap: wrap; justify-content: center; gap: 0.75rem; margin-block: 0.5rem }
.gallery figure { width: 9rem; margin: 0 }
.gallery div { display: flex; justify-content: center; height: 8rem; padding-top: 0.4rem; border-radius: 0.6rem }
.gallery figcaption { margin-top: 0.25rem; color: inherit; font-size: 0.85rem; text-align: center }
