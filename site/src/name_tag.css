.name-tag {
  display: flex;
  align-items: center;
  gap: 0.65rem;
  min-width: 0;
  overflow-wrap: anywhere;
  white-space: normal;
}

.kind {
  flex: none;
  width: 2.3rem;
  height: 2.3rem;
  padding: 0.5rem;
  border-radius: 50%;
  background: color-mix(in srgb, var(--theirs) 14%, transparent);
  color: var(--theirs);
}

.name { display: block; font: 600 var(--name-size, 1.05rem) / 1.2 var(--font-heading) }
i { display: block; color: var(--muted-foreground); font-size: 0.82rem; font-weight: 400; line-height: 1.3 }
