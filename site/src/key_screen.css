.key { display: grid; grid-template-columns: minmax(0, 1fr); gap: 1rem }
.key hgroup { flex: 1 1 20rem }
.key h2 { font-size: 1.75rem }

.pattern {
  display: grid;
  grid-template-columns: auto minmax(0, 1fr);
  align-items: center;
  gap: 0 0.4rem;
  width: 100%;
  padding-right: 0.5rem;
  color: var(--theirs);
}

.pattern:has(.repeats) > :global(button) { grid-row: span 2 }
.repeats { margin-inline: 3px; font-size: 0.78rem; line-height: 1.2 }

.fact { display: block; font-size: 0.85rem; line-height: 1.35; white-space: pre-line }
.buttons { display: flex; justify-content: end }

.callers {
  margin: 0;
  padding: 0.25rem 1rem;
  border: 1px solid var(--rule);
  border-radius: 1rem;
  background: var(--leaf);
  --row-background: var(--leaf);
}

@media (width >= 58rem) {
  .callers :global(td) { padding-block: 0.5rem }
}
