/* It hangs from the top, and keeps its place and a scrollbar's room, so that a warning which comes
   or goes can't move the pad under a finger. */
.editor {
  width: 60rem;
  max-width: calc(100vw - 1.5rem);
  --room-above: clamp(0.75rem, 50vh - 24.75rem, 6rem);
  margin-top: var(--room-above);
  max-height: calc(100dvh - var(--room-above) - 0.75rem);
  background: var(--leaf);
  overflow-anchor: none;
  scrollbar-gutter: stable;
}

form { max-width: none; align-content: start }
h2 { font-size: 1.5rem; overflow-wrap: anywhere }

.halves { display: grid; grid-template-columns: minmax(0, 1fr); gap: 1rem 2rem; align-items: start }
.half { display: grid; grid-template-columns: minmax(0, 1fr); gap: 0.7rem; --pad-height: 13.5rem }
.half p { margin: 0; font-size: 0.88rem }

.playback { flex: 1 1 20rem; flex-wrap: nowrap; align-items: end }
.playback label, .playback select { min-width: 0 }

.repeats { display: flex; flex-wrap: wrap; align-items: center; gap: 0.2rem 0.5rem; font-size: 0.88rem }
.repeats input { width: 3.2rem; text-align: center }
.phrase { display: flex; align-items: center; flex: 1 1 12rem; min-height: 28px; color: var(--theirs) }

.ticks { display: grid; grid-template-columns: 3.7rem minmax(0, 1fr); align-items: baseline; font-size: 0.88rem }
.ticks div { display: flex; flex-wrap: wrap; gap: 0.3rem 0.9rem }
.ticks label { gap: 0.35rem; font-size: inherit; font-weight: 400 }

footer { flex-wrap: wrap; align-items: center }
.problem { flex: 1 1 16rem; margin: 0 }

@media (width >= 50rem) {
  .halves { grid-template-columns: minmax(0, 4fr) minmax(0, 3fr) }
}
