.masthead,
.toolbar {
  display: flex;
  align-items: center;
  gap: 0.5rem;
  padding: 0.5rem 0.75rem;
  border-bottom: 1px solid var(--rule);
}

.toolbar {
  flex-wrap: wrap;
  background: var(--sheet);
}

.logo {
  display: grid;
  flex: none;
  place-items: center;
  width: 2rem;
  height: 2rem;
  border-radius: 0.5rem;
  background: var(--primary);
  color: var(--primary-foreground);
}

h1 {
  margin: 0;
  font-size: 1.375rem;
}

.tagline {
  flex: 1;
  margin: 0 0.5rem;
  overflow: hidden;
  color: var(--muted-foreground);
  font-size: 0.8125rem;
  text-overflow: ellipsis;
  white-space: nowrap;
}

.next { margin-inline-start: auto; }

.next :global(kbd kbd) {
  border-color: color-mix(in srgb, currentColor 40%, transparent);
  background: none;
  color: var(--primary-foreground);
}

.only-work {
  margin-inline: 0.375rem;
  font-size: 0.875rem;
  white-space: nowrap;
}

.cut-off {
  margin: 0;
  border-radius: 0;
}

@media (max-width: 50rem) {
  .masthead { gap: 0; }
  .logo, .tagline { display: none; }
  h1 { flex: 1; font-size: 1.125rem; }
  .toolbar { gap: 0.375rem 0.25rem; }
  .toolbar > button { padding-inline: 0.5rem; }
  .search { flex: 1 1 6rem; min-width: 0; }
  .search > :global(*) { width: 100%; min-width: 0; }
}
