.steps { display: grid; gap: .75rem; margin: 0; padding: 0; counter-reset: step }
.steps li { display: flex; align-items: center; gap: .75rem; margin: 0; counter-increment: step }
.steps li::before {
  content: counter(step);
  display: grid;
  flex: none;
  place-items: center;
  width: 1.9rem;
  height: 1.9rem;
  border-radius: 50%;
  font-weight: 600;
  color: var(--primary-text);
  background: var(--selected);
}
