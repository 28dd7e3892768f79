.cells {
  display: flex;
  flex-direction: column;
  height: 100%;
}

.cells:not(.counted) > :global(.cell) { flex: 1; }

.phrase-key {
  padding: 0.125rem 0.75rem 0.5rem;
  color: var(--muted-foreground);
  font: 0.6875rem ui-monospace, monospace;
  overflow-wrap: anywhere;
}
