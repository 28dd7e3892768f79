.whole-languages { gap: 0.5rem 1.5rem; }

.whole-language {
  display: flex;
  align-items: center;
  justify-content: space-between;
  gap: 0.5rem;
}

.segmented { flex: none; }

@media (max-width: 30rem) {
  .whole-language { width: 100%; }
}

.which code {
  display: block;
  padding: 0;
  background: none;
  font-size: 0.75rem;
}

.choice {
  display: flex;
  align-items: start;
  gap: 0.5rem;
  width: 100%;
  padding: 0.5rem;
  border: 1px solid var(--rule);
  border-radius: 0.5rem;
  font-weight: 400;
  cursor: pointer;
}

.choice:has(:checked) {
  border-color: var(--primary-text);
  background: color-mix(in srgb, var(--primary-text) 7%, transparent);
}

.body { flex: 1; min-width: 0; }
.side { display: block; font-weight: 600; }
.text, .inherits, .approval { display: block; white-space: break-spaces; }
.text.muted { font-style: italic; }

/* The padding shows a change that has no width of its own. */
mark {
  padding-inline: 0.125rem;
  border-radius: 0.1875rem;
  background: color-mix(in srgb, var(--regional) 22%, transparent);
  color: inherit;
}
