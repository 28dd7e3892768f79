.title {
  display: flex;
  align-items: center;
  gap: 0.375rem;
}

strong {
  overflow: hidden;
  color: var(--foreground);
  font-size: 0.875rem;
  text-overflow: ellipsis;
}

code {
  padding: 0;
  background: none;
  font-size: 0.6875rem;
}

.origin {
  display: flex;
  align-items: center;
  gap: 0.25rem;
  font-size: 0.75rem;
}

.progress {
  display: flex;
  align-items: center;
  gap: 0.5rem;
  margin-top: 0.25rem;
  font-size: 0.6875rem;
  font-variant-numeric: tabular-nums;
  line-height: 1;
}

.bar {
  display: flex;
  flex: 1;
  height: 5px;
  overflow: hidden;
  border-radius: 3px;
  background: var(--rule);
}

.bar > span { transition: flex-grow 0.25s; }
.current { background: var(--primary-text); }
.stale { background: var(--stale-bar); }
.missing { background: var(--missing-bar); }

.more { margin: -0.25rem -0.375rem -0.25rem auto; }
