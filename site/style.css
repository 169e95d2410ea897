@import "stet/look";

@palette { color: #1c6b52; gray: warm }

:root {
  --radius: 10px;
  --font-size: 16px;
  --font-heading: "Iowan Old Style", "Palatino Linotype", Palatino, Georgia, serif;

  --paper: light-dark(#f6f2e7, #101a17);
  --leaf: light-dark(#fffdf8, #182521);
  --rule: light-dark(#e2dbc8, #2b3b35);

  /* Her taps are amber wherever they're drawn, and a caller's notes are green. */
  --yours: light-dark(#b85c00, #ffc65c);
  --theirs: light-dark(#1c6b52, #74cfa8);
}

html, body { background: var(--paper) }

/* A scrollbar that comes or goes in the middle of a take mustn't shift the pad. */
html { overflow-y: scroll }

h2 { font-family: var(--font-heading) }

.page {
  max-width: 76rem;
  margin-inline: auto;
  padding: 1.25rem clamp(0.9rem, 3vw, 2rem) 4rem;
}

.masthead {
  display: flex;
  flex-wrap: wrap;
  align-items: center;
  gap: 0.75rem;
  margin-bottom: 1.5rem;
}

.masthead hgroup { flex: 1 1 14rem; gap: 0 }
.masthead h1 { font-size: 1.6rem; line-height: 1.1 }
.masthead p { margin: 0; font-size: 0.9rem }

.panel {
  padding: 1.1rem 1.25rem;
  border: 1px solid var(--rule);
  border-radius: 1rem;
  background: var(--leaf);
}
