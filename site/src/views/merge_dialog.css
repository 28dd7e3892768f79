/* Only the sections scroll, so the buttons stay in view. */
.merge {
  display: flex;
  flex-direction: column;
  gap: 0.75rem;
  width: min(64rem, 100vw - 1.5rem);
  max-width: none;
  max-height: calc(100dvh - 1.5rem);
  overflow: hidden;
}

.merge > * { margin: 0; }
h2:focus { outline: none; }

.merge > .sections {
  position: relative;
  display: grid;
  grid-template-columns: minmax(0, 1fr);
  gap: 1.25rem;
  margin-inline: -0.75rem; /* A data table reaches a little past its sides. */
  padding: 0.25rem 0.75rem;
  overflow-y: auto;
  overflow-wrap: anywhere;
}

.sections :global(section) { gap: 0.5rem; }
.sections :global(:is(h3, p)) { margin: 0; }
footer small { flex: 1; }

@media (max-width: 50rem) {
  .merge { padding: 0.875rem; }
}
