.wording {
  overflow-wrap: anywhere;
  white-space: break-spaces;
}

.placeholder {
  border-radius: 0.25rem;
  background: color-mix(in srgb, var(--primary-text) 11%, transparent);
  color: var(--primary-text);
}

.tinted {
  padding-inline-start: 0.2rem; /* A line break, for one, has no width to tint. */
  border-radius: 2px;
  background: color-mix(in srgb, var(--regional) 22%, transparent);
}

.labeled {
  padding-inline-end: 0.25rem;
  border: 1px solid var(--regional);
  border-radius: 0.1875rem;
  white-space: pre;
}

/* The label is only a style, so that the text can still be copied exactly. */
.labeled::after {
  content: attr(data-label);
  display: inline-block;
  color: var(--regional);
  font-size: 0.6875rem;
  font-weight: 600;
}
