aside {
  display: flex;
  flex-direction: column;
  gap: 1.125rem;
  height: 100%;
  padding: 1rem;
  overflow-y: auto;
  background: var(--sheet);
  font-size: 0.875rem;
}

aside > * { flex: none; }
p { margin: 0; }
.settings { float: inline-end; }

h2 {
  margin: 0;
  font-size: 1.25rem;
}

aside :global(h3) {
  margin: 0 0 0.625rem;
  color: var(--muted-foreground);
  font: 600 0.6875rem var(--font-sans);
  letter-spacing: 0.06em;
  text-transform: uppercase;
}

code {
  padding: 0;
  background: none;
  font-size: 0.75rem;
  overflow-wrap: anywhere;
}

.note,
.counts {
  margin-top: 0.375rem;
  color: var(--muted-foreground);
}

.verdict {
  display: grid;
  gap: 0.75rem;
  padding: 0.875rem;
  border-radius: 0.625rem;
  background: var(--paper);
}

.verdict:is(.is-changed, .is-waiting) { background: var(--stale-wash); }
.verdict.is-missing { background: var(--missing-wash); }

.actions {
  display: flex;
  flex-wrap: wrap;
  gap: 0.375rem;
}

.actions button {
  background: var(--sheet);
  box-shadow: 0 0 0 1px var(--rule);
}

.actions button:hover { box-shadow: 0 0 0 1px var(--primary-text); }

.small-fix { align-items: center; }
.small-fix button:disabled { pointer-events: none; } /* Its row has to hear the press. */

.trail {
  margin: 0;
  padding: 0;
  list-style: none;
}

.trail li {
  --dot: var(--primary-text);
  position: relative;
  margin: 0;
  padding: 0 0 0.875rem 1.25rem;
}

.trail li:is(.is-changed, .is-waiting) { --dot: var(--stale-bar); }
.trail li.is-missing { --dot: var(--missing-bar); }
.trail li:last-child { padding-bottom: 0; }

.trail li::before {
  content: "";
  position: absolute;
  inset: 0.3rem auto auto 0;
  width: 10px;
  height: 10px;
  border-radius: 50%;
  background: var(--dot);
}

.trail li:not(:last-child)::after {
  content: "";
  position: absolute;
  inset: 1.125rem auto -0.125rem 4px;
  width: 2px;
  background: var(--rule);
}

.step {
  display: flex;
  align-items: center;
  gap: 0.5rem;
  font-size: 0.8125rem;
}

@media (max-width: 50rem) {
  aside { gap: 0.625rem; padding: 0.625rem 0.75rem; }
  h2 { display: inline; margin-inline-end: 0.5rem; font-size: 1rem; }
  .small-fix { order: -1; } /* Touching the pane to scroll to it would end the edit. */
}
