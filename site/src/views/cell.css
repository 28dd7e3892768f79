.cell {
  position: relative;
  display: flex;
  align-items: baseline;
  gap: 0.375rem;
  padding: 0.5rem 0.75rem;
  font-size: 0.875rem;
  line-height: 1.4;
  cursor: cell;
}

.cell:has(.form) {
  padding-block: 0.3125rem;
  border-bottom: 1px dashed var(--rule);
}

.content {
  flex: 1;
  min-width: 0;
}

.form {
  flex: 0 0 2rem;
  color: var(--muted-foreground);
  font-size: 0.6875rem;
}

.is-changed { background: var(--stale-wash); }
.is-missing:not(.inherited) { background: var(--missing-wash); }

.is-waiting {
  background: repeating-linear-gradient(135deg, var(--stale-wash) 0 5px, transparent 5px 11px);
}

.inherited :global(.wording) {
  color: var(--muted-foreground);
  font-style: italic;
}

.mark {
  display: inline-flex;
  align-items: center;
  gap: 0.25rem;
  color: var(--muted-foreground);
  font-size: 0.6875rem;
  vertical-align: middle;
}

.mark.stale { color: var(--stale); font-weight: 600; }
.mark.missing { color: var(--missing); font-weight: 600; }
.mark.regional { color: var(--regional); font-weight: 600; }

.cell:focus { outline: none; }
.selected { box-shadow: inset 0 0 0 2px color-mix(in srgb, var(--primary-text) 55%, transparent); }
.selected:focus-within { box-shadow: inset 0 0 0 2px var(--primary-text); }
.cell.selected:has(textarea) { background: var(--sheet); }

textarea {
  display: block;
  width: 100%;
  min-height: 0;
  padding: 0;
  border: 0;
  border-radius: 0;
  outline: none;
  background: none;
  box-shadow: none;
  font: inherit;
  resize: none;
}

.changed-words {
  font-size: 0.75rem;
  overflow-wrap: anywhere;
  white-space: pre-wrap;
}

.changed-words > * {
  display: inline-block;
  margin-inline-start: 0.25rem;
  padding-inline: 0.1875rem;
  border-radius: 0.1875rem;
  background: color-mix(in srgb, currentColor 12%, var(--sheet));
}

del { color: var(--missing); }
ins { color: var(--primary-text); text-decoration: none; }
