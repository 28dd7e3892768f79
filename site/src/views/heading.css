.title {
  display: flex;
  align-items: center;
  gap: 0.375rem;
}

strong {
  overflow: hidden;
  color: var(--foreground);
  font-size: 0.875rem;
  text-overflow: ellipsis;
}

code {
  padding: 0;
  background: none;
  font-size: 0.6875rem;
}

.origin {
  display: flex;
  align-items: center;
  gap: 0.25rem;
  font-size: 0.75rem;
}
