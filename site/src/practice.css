.practice {
  display: grid;
  grid-template-columns: auto minmax(0, 1fr);
  align-items: center;
  gap: 0.5rem 0.9rem;
  padding-block: 0.8rem;
  border-color: var(--yours);
  outline: none;
  overflow-wrap: anywhere;
}

h2 { margin: 0; font-size: 1.2rem }
p { margin: 0; color: var(--muted-foreground); font-size: 0.9rem }

/* It flashes with each note, for anyone whose sound is off. */
.beacon {
  display: grid;
  grid-row: span 2;
  place-items: center;
  width: 3.2rem;
  height: 3.2rem;
  border-radius: 50%;
  background: color-mix(in srgb, var(--yours) 15%, transparent);
  color: var(--yours);
  font-size: 1.4rem;
}

.lit { background: var(--yours); color: var(--leaf) }
