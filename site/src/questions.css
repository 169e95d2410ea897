.questions { display: grid; grid-template-columns: minmax(0, 1fr); gap: 0.9rem; outline: none }

.ask {
  display: grid;
  gap: 0.6rem;
  min-width: 0;
  margin: 0;
  padding: 0;
  border: 0;
  animation: arrive 0.35s;
}

.ask legend { margin-bottom: 0.7rem; padding: 0 }
.ask small { color: var(--muted-foreground); font-weight: 400 }
.ask h2 { margin: 0; font-size: 1.4rem }
.ask p { margin: 0 }
.ask .link { justify-self: start }

.choices { display: grid; grid-auto-flow: column; grid-auto-columns: minmax(0, 1fr); gap: 0.5rem }

.choice {
  position: relative;
  display: flex;
  flex-direction: column;
  align-items: center;
  justify-content: start;
  gap: 0.35rem;
  padding: 0.8rem 0.25rem;
  border: 1px solid var(--rule);
  border-radius: 0.8rem;
  background: var(--paper);
  font-size: 0.9rem;
  font-weight: 600;
  line-height: 1.2;
  text-align: center;
  white-space: normal;
}

.choice :global(svg) { width: 1.7rem; height: 1.7rem; color: var(--theirs) }

/* A touch screen would leave the next question's button lit, as if it had been chosen. */
@media (hover: hover) {
  .choice:hover { border-color: var(--theirs) }
}

.now {
  position: absolute;
  top: -0.5rem;
  padding: 0 0.45rem;
  border-radius: 1rem;
  background: var(--yours);
  color: var(--leaf);
  font-size: 0.7rem;
}

.answers {
  display: grid;
  grid-template-columns: repeat(auto-fill, minmax(8.2rem, 1fr));
  gap: 0.5rem;
  margin-top: 0.6rem;
}

details { margin: 0; padding: 0.6rem 0 0; border: 0; border-top: 1px solid var(--rule) }
summary { padding: 0; font-size: 0.9rem }
summary b { color: var(--yours) }

.answers label { gap: 0.1rem; color: var(--muted-foreground); font-size: 0.75rem }
.answers select { width: 100%; min-width: 0; border-color: var(--rule); font-size: 0.85rem }
.given select { border-color: var(--yours); color: var(--foreground); font-weight: 600 }

@keyframes arrive { from { opacity: 0; translate: 0.75rem 0 } }

@media (prefers-reduced-motion: reduce) {
  .ask { animation: none }
}
