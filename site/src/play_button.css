.play {
  flex: none;
  border: 1px solid var(--rule);
  border-radius: 50%;
  background: var(--paper);
  color: var(--theirs);
}

.play:hover { border-color: var(--theirs) }
.play :global(svg) { fill: currentColor }
