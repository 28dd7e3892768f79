.cells {
  display: flex;
  flex-direction: column;
  height: 100%;
}

.cells:not(.counted) > :global(.cell) { flex: 1; }

.phrase-key {
  align-self: start;
  width: auto;
  min-height: 0;
  margin: 0.25rem 0.75rem 0.5rem;
  padding: 0;
  text-align: start;
  color: var(--muted-foreground);
  font: 0.6875rem ui-monospace, monospace;
  overflow-wrap: anywhere;
}

.phrase-key:hover { text-decoration: underline; }
