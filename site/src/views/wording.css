.wording {
  overflow-wrap: anywhere;
  white-space: break-spaces;
}

.placeholder {
  border-radius: 0.25rem;
  background: color-mix(in srgb, var(--primary-text) 11%, transparent);
  color: var(--primary-text);
}

.odd-space {
  padding-inline: 1px;
  border-bottom: 2px solid color-mix(in srgb, var(--muted-foreground) 55%, transparent);
}
