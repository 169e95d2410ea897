svg {
  display: block;
  width: calc(100% - 16px);
  margin-inline: 8px;
  overflow: visible;
}

.strip { height: 28px }
.rail { stroke: currentColor; opacity: 0.25 }

circle {
  fill: currentColor;
  stroke: var(--leaf);
  transition: r 0.25s;
}

/* Only a lone strip's dots slide. A long list's would be too slow to keep up with the taps. */
.strip circle:not(.sounding) { transition: cx 0.15s, r 0.25s }

circle.missed { fill: var(--leaf); stroke: currentColor; stroke-width: 1.5; stroke-dasharray: 3 2.2 }
circle.extra { fill: var(--muted-foreground); r: 3px }
circle.faint:not(.sounding) { opacity: 0.25 }
circle.sounding { r: 9px; transition-duration: 0s }

.pair {
  display: grid;
  grid-template: 28px 28px minmax(0, 1fr) / 2.1rem minmax(0, 1fr);
  grid-auto-flow: column;
  align-items: center;
  font-size: 0.78rem;
  font-weight: 600;

  /* A large key has tens of thousands of dots, and only those in sight need laying out at each tap. */
  content-visibility: auto;
  overflow-clip-margin: 2px;
}

.pair svg { grid-area: 1 / 2 / span 3; height: 100% }
.wrapped circle.note:not(.sounding) { r: 4px }
.yours { color: var(--yours) }
.theirs { color: var(--theirs) }
.thread { stroke: var(--muted-foreground); opacity: 0.45 }

@media (width < 40rem) {
  .crowded circle:not(.sounding) { r: 2.5px }
}

@media (prefers-reduced-motion: reduce) {
  circle, .strip circle:not(.sounding) { transition: none }
}
