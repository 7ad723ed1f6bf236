.refusal { display: grid; grid-template-columns: 100%; gap: 0.75rem; width: 38rem; max-width: 94vw }
.refusal > *, .refusal p { margin: 0 }

.apart {
  display: flex;
  flex-wrap: wrap;
  align-items: center;
  gap: 0.4rem 0.6rem;
  padding: 0.6rem 0.8rem;
  border-radius: var(--radius);
  background: var(--destructive-soft);
  color: var(--verdict);
}

.apart p { flex: 1 1 12rem; color: inherit; font-weight: 600 }

/* The bracket down the side ties together the two ends, which have to stay different. */
.chain { position: relative; padding: 0 0 0 2.25rem; list-style: none }
.chain li { margin: 0 }

.chain::before {
  content: "";
  position: absolute;
  inset: 1.35rem auto 1.35rem 0.7rem;
  width: 1.2rem;
  border: 2px solid var(--destructive);
  border-right: 0;
  border-radius: 0.8rem 0 0 0.8rem;
}

.chain::after {
  content: "≠";
  position: absolute;
  top: calc(50% - 0.75rem);
  left: 0;
  width: 1.5rem;
  border-radius: 50%;
  background: var(--destructive-fill);
  color: white;
  line-height: 1.5rem;
  text-align: center;
}

.chain .step {
  display: flex;
  flex-wrap: wrap;
  justify-content: space-between;
  align-items: center;
  gap: 0.25rem 0.75rem;
  min-height: 2.4rem;
  margin-left: 1.4rem;
  padding: 0.25rem 0 0.25rem 2.05rem;
  border-left: 3px solid var(--verdict);
  color: var(--verdict);
  font-size: 0.875rem;
}

.chain .attempted { border-left-style: dotted; font-weight: 700 }
.ways-out { display: flex; gap: 0.25rem }

footer { display: flex; flex-wrap: wrap; align-items: center; gap: 0.5rem 1rem }
footer p { flex: 1 1 14rem; font-size: 0.875rem }
