.identify {
  display: grid;
  gap: 1.5rem 2.5rem;
  align-items: start;
  grid-template-columns: minmax(0, 1fr);
}

.post {
  display: grid;
  grid-template-columns: minmax(0, 1fr);
  gap: 0.9rem;
}

.pad-buttons { --gap: 0.25rem }

@media (width >= 58rem) {
  .identify { grid-template-columns: minmax(0, 5fr) minmax(0, 6fr) }
}

@media (width < 58rem) {
  .post { --pad-height: 15rem }
}
