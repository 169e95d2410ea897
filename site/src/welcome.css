.welcome { display: grid; grid-template-columns: minmax(0, 1fr); gap: 1.2rem }
h2 { font-size: 1.9rem; line-height: 1.15 }

.steps { display: grid; gap: 0.6rem; margin: 0; padding: 0; list-style: none; counter-reset: step }
.steps li { position: relative; margin: 0; padding-left: 2.2rem; counter-increment: step }

.steps li::before {
  content: counter(step);
  position: absolute;
  left: 0;
  width: 1.5rem;
  border-radius: 50%;
  background: var(--theirs);
  color: var(--leaf);
  font: 700 0.8rem / 1.5rem var(--font-sans);
  text-align: center;
}

.shapes { display: grid; gap: 0.8rem }
.shapes h3 { margin: 0; color: var(--muted-foreground); font-size: 0.85rem }

.shape {
  display: grid;
  grid-template-columns: minmax(0, 13.5rem) minmax(0, 1fr) auto;
  align-items: center;
  gap: 0 0.6rem;
}

.shape :global(.strip) { color: var(--theirs) }

@media (width < 34rem) {
  .shape { grid-template-columns: minmax(0, 1fr) auto }
  .shape :global(.strip) { order: 1; grid-column: span 2 }
}
