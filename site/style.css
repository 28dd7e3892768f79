@import "stet/look";

@palette { color: #17695f; gray: warm }

:root {
  --font-heading: "Iowan Old Style", "Palatino Linotype", Georgia, serif;
  --paper: light-dark(#f7f4ee, #191816);
  --sheet: light-dark(#fff, #211f1d);
  --rule: light-dark(#e4dfd5, #383531);
  --stale: light-dark(#875200, #f2bd62);
  --stale-bar: light-dark(#eaa93c, #d99a31);
  --stale-wash: light-dark(#fff3d6, #3a2e18);
  --missing: light-dark(#ab2f45, #ff9fae);
  --missing-bar: light-dark(#e5798b, #d96b7e);
  --missing-wash: light-dark(#fdecee, #3b2226);
  --regional: light-dark(#5a48b0, #b9acff);
}

.app {
  display: flex;
  flex-direction: column;
  height: 100dvh;
  background: var(--paper);
}

.workspace {
  flex: 1;
  min-height: 0;
}

/* The grid is extra/data_table's, restyled as a sheet of ruled cells. */
#grid {
  height: 100%;
  max-height: 100%;
  margin: 0;
  padding: 0;
  scroll-padding: 0;
  border: 0;
  border-radius: 0;
  background: var(--paper);
}

#grid td {
  height: 1px; /* This lets the cells inside take their row's full height. */
  padding: 0;
  border-inline-end: 1px solid var(--rule);
  border-bottom: 1px solid var(--rule);
  background: var(--sheet);
  vertical-align: top;
  white-space: normal;
}

#grid th {
  padding: 0.5rem 0.75rem 0.625rem;
  border-inline-end: 1px solid var(--rule);
  background: var(--paper);
  font-weight: 400;
  vertical-align: top;
}

#grid tr > :first-child { border-inline-end-width: 3px; }

/* A cell that's scrolled to has to clear the headings and the source's column, which stay put. */
#grid .cell { scroll-margin: 5.5rem 0 1.5rem; }
#grid td + td .cell { scroll-margin-inline-start: var(--source-width); }

/* A merge's tables. On a phone, each cell takes a line of its card, and a choice names itself. */
:is(#left-out, #additions, #differences) table { table-layout: fixed; }
:is(#left-out, #additions, #differences) th:first-child { width: 25%; }
#differences td { flex: 1 0 100%; vertical-align: baseline; }
#differences td:has(.choice)::before { display: none; }

/* A phrase is too short for extra/diff_view's count of changed paragraphs to be of use. */
.changes .prose-toolbar { display: none; }
.changes :has(> del, > ins) { unicode-bidi: plaintext; }
.changes .prose-section > * { background: var(--sheet); }

dialog.roomy {
  --code-max-height: 45dvh;
  width: min(46rem, 100vw - 1.5rem);
  max-width: none;
}

dialog .apart { margin-inline-end: auto; }
