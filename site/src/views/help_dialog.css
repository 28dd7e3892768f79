.columns { --gap: 2rem; font-size: 0.875rem; }
.legend { display: block; margin: 0; }
dt { font-weight: 600; }
dd { margin: 0 0 0.625rem; }
.stale { color: var(--stale); }
.missing { color: var(--missing); }
.regional { color: var(--regional); }
