.wording {
  overflow-wrap: anywhere;
  white-space: break-spaces;
}

.placeholder {
  border-radius: 0.25rem;
  background: color-mix(in srgb, var(--primary-text) 11%, transparent);
  color: var(--primary-text);
}

.odd-space {
  padding-inline-start: 0.2rem; /* A line break, for one, has no width to tint. */
  border-radius: 2px;
  background: color-mix(in srgb, var(--regional) 22%, transparent);
}
