.welcome { display: grid; grid-template-columns: minmax(0, 1fr); gap: 1.2rem; align-self: center }
h2 { font-size: 1.9rem; line-height: 1.15 }

.steps { display: grid; gap: 0.6rem; margin: 0; padding: 0; list-style: none; counter-reset: step }
.steps li { position: relative; margin: 0; padding-left: 2.2rem; counter-increment: step }

.steps li::before {
  content: counter(step);
  position: absolute;
  left: 0;
  width: 1.5rem;
  border-radius: 50%;
  background: var(--theirs);
  color: var(--leaf);
  font: 700 0.8rem / 1.5rem var(--font-sans);
  text-align: center;
}

.shapes {
  display: grid;
  grid-column: 1 / -1;
  grid-template-columns: repeat(auto-fit, minmax(min(24rem, 100%), 1fr));
  gap: 0.9rem;
}

.shapes h3 { grid-column: 1 / -1; margin: 0.5rem 0 0; font: 600 1.2rem var(--font-heading) }

.shape {
  display: grid;
  grid-template-columns: minmax(0, 1fr) auto;
  align-items: center;
  gap: 0.4rem 0.6rem;
  padding-block: 0.9rem 0.7rem;
}

.shape :global(.strip) { order: 1; grid-column: span 2; color: var(--theirs) }
