.identify {
  display: grid;
  gap: 1.5rem 2.5rem;
  align-content: start;
  align-items: start;
  outline: none;
  /* The browser mustn't scroll the pad away to keep a caller's card in its place. */
  overflow-anchor: none;
  grid-template-columns: minmax(0, 1fr);
}

.post {
  display: grid;
  grid-template-columns: minmax(0, 1fr);
  gap: 0.9rem;
}

.pad-buttons { --gap: 0.25rem; align-self: center }
.kept-time { justify-self: start; align-content: center; min-height: 2.75rem; margin-block: -0.6rem }

@media (width >= 58rem) {
  .identify { grid-template-columns: minmax(0, 5fr) minmax(0, 6fr) }
}

/* The question stays in sight beside a long list, if there's room for all of it. */
@media (width >= 58rem) and (height >= 50rem) {
  .post:not(.practicing) { position: sticky; top: 1rem }
  .column { align-self: stretch }

  /* In a take it sticks where it was, and its column has room for it there, however they change. */
  .post.kept-still { top: min(1rem, var(--pad-in-window)) }
  .column::after { content: ""; display: block; height: var(--pad-in-area) }
}

@media (width < 58rem) {
  .post { --pad-height: 15rem }
}
