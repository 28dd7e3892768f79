label {
  display: flex;
  align-items: baseline;
  justify-content: space-between;
}

input {
  width: 5rem;
  text-align: end;
}

.preview {
  display: grid;
  grid-template-columns: auto 1fr;
  align-items: baseline;
  gap: 0.25rem 0.75rem;
  margin: 0.5rem 0 0;
}

dt {
  margin: 0;
  color: var(--muted-foreground);
  font-size: 0.75rem;
}

dd { margin: 0; }
