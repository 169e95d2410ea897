@property --sky-top { syntax: "<color>"; inherits: false; initial-value: #000 }
@property --sky-low { syntax: "<color>"; inherits: false; initial-value: #000 }

.pad-and-controls { display: grid; grid-template-columns: minmax(0, 1fr); gap: 0.7rem }
.below { display: flex; flex-flow: row-reverse wrap; justify-content: space-between; gap: 0.5rem }

/* Done's place is kept while it's away, so that nothing moves as it comes and goes. */
.done { display: grid; flex: 1 1 4.2rem; min-width: 0; max-width: 8rem; min-height: 2.75rem }

.pad {
  position: relative;
  display: grid;
  grid-template-rows: 1fr auto;
  justify-content: stretch;
  justify-items: stretch;
  width: 100%;
  height: var(--pad-height, 19rem);
  padding: 0;
  overflow: hidden;
  border-radius: 1.25rem;
  background:
    url(/forest.svg) bottom / cover no-repeat,
    linear-gradient(var(--sky-top) 18%, var(--sky-low) 70%);
  box-shadow: 0 12px 30px -16px #08211b;
  color: #fff;
  cursor: pointer;
  touch-action: pan-y;
  user-select: none;
  -webkit-user-select: none;
  -webkit-tap-highlight-color: transparent;
  transition: --sky-top 0.8s, --sky-low 0.8s;
}

/* A swipe scrolls only between takes, so that a tap which slides too far can't move the pad. */
.pad.under-way { touch-action: none }

.pad > * { pointer-events: none }
.pad:focus-visible { outline-offset: 3px }

.dawn { --sky-top: #1d4a5c; --sky-low: #f2b672 }
.day { --sky-top: #15607f; --sky-low: #a9dcc9 }
.dusk { --sky-top: #33285a; --sky-low: #ea7f55 }
.night { --sky-top: #060d24; --sky-low: #2c5674 }

.words {
  display: grid;
  align-content: start;
  align-self: start;
  gap: 0.15rem;
  padding: calc(var(--pad-height, 19rem) / 6 - 1.6rem) 1rem 0;
  text-align: center;
  text-shadow: 0 1px 8px #0006;
}

.words strong { font: 600 1.9rem / 1.15 var(--font-heading) }

.taps {
  min-height: 3rem;
  padding: 0 1.25rem 1rem;
  color: #ffc65c;
  --leaf: #08211b;
}

/* The fuse burns down to show how long a pause will end the take. */
.fuse {
  position: absolute;
  inset: auto 0 0;
  height: 4px;
  background: #ffc65c;
  animation: burn linear forwards;
}

@keyframes burn { to { scale: 0 1 } }

@media (prefers-reduced-motion: reduce) {
  .fuse { display: none }
}
