.findings, .likely, .likely > li {
  display: grid;
  grid-template-columns: minmax(0, 1fr);
  gap: 1.25rem;
}

ol, ul { margin: 0; padding: 0; list-style: none }
li, p { margin: 0 }
.likely:empty { display: none }
.add { justify-self: start }

.verdict { overflow-wrap: anywhere }
.verdict h2 { font-size: 1.75rem; line-height: 1.15 }
.advice { color: var(--foreground); font-weight: 600 }

.likely > li { position: relative; gap: 0.6rem; padding-top: 1.3rem; --name-size: 1.2rem }
.likely > .first { border-color: var(--theirs); box-shadow: 0 8px 24px -18px var(--theirs) }

.rank {
  position: absolute;
  top: -0.65rem;
  left: 1.25rem;
  padding: 0.05rem 0.6rem;
  border-radius: 1rem;
  background: var(--rule);
  font-size: 0.75rem;
  font-weight: 700;
}

.first .rank { background: var(--theirs); color: var(--leaf) }

.heading { display: flex; align-items: center; gap: 0.75rem }

.score {
  flex: none;
  margin-left: auto;
  color: var(--muted-foreground);
  font-size: 0.72rem;
  line-height: 1.1;
  text-align: center;
}

.score b { display: block; color: var(--foreground); font: 600 1.6rem / 1 var(--font-heading) }

.workings {
  display: flex;
  flex-wrap: wrap;
  align-items: baseline;
  gap: 0.25rem 0.9rem;
  color: var(--muted-foreground);
  font-size: 0.82rem;
}

.caveat {
  padding: 0.05rem 0.55rem;
  border-radius: 0.7rem;
  background: var(--warning-soft);
  color: var(--warning);
}

.listen { padding-top: 0.7rem; border-top: 1px solid var(--rule); font-size: 0.93rem; overflow-wrap: anywhere }

.listen h3 {
  display: flex;
  align-items: center;
  gap: 0.35rem;
  margin: 0 0 0.2rem;
  color: var(--theirs);
  font: 700 0.75rem var(--font-sans);
  letter-spacing: 0.06em;
  text-transform: uppercase;
}

.contrast { font-weight: 600 }
cite { color: var(--muted-foreground) }

.findings details { margin: 0; border-color: var(--rule) }
.other { display: grid; grid-template-columns: minmax(0, 1fr); gap: 0.3rem; padding: 0.8rem 0 }
.other + .other { border-top: 1px solid var(--rule) }
.other .score b { font-size: 1.2rem }
.reason { color: var(--muted-foreground); font-size: 0.9rem }
