@import "stet/look";

@palette { color: #4646c6; gray: cool }

:root {
  --trace: light-dark(#2f3a5c, #c2cbea);
  --center: light-dark(#7440c8, #bfa0ff);
  --edge: light-dark(#087a80, #52d0d4);
  --limit: light-dark(#bd3a4a, #f58f9b);
  --provisional: light-dark(#1f66b8, #84b8ff);
  --outlier: light-dark(#dc2640, #ff667a);
  --pattern: light-dark(#d97a06, #ffb74a);
  --settled: light-dark(#eaf6f0, #172a26);
  --highlight: light-dark(#fff1cf, #3b3018);
}

html, body { background: light-dark(#f3f4f9, var(--sidebar)); }

/* Korean is otherwise broken in the middle of a word. */
:lang(ko) { word-break: keep-all; }

.panel {
  --background: var(--card);

  display: flex;
  flex-direction: column;
  gap: 0.75rem;
  min-width: 0;
  padding: 1rem clamp(0.75rem, 2vw, 1.25rem);
  border: 1px solid var(--border);
  border-radius: 0.875rem;
  background: var(--card);
}

.panel > header { display: flex; flex-wrap: wrap; gap: 0.5rem 0.75rem; align-items: center; }
.panel > header h2 { margin: 0; font-size: 1rem; }

dialog.roomy { width: min(44rem, 100vw - 1.5rem); max-width: none; }

.figures { display: flex; flex-wrap: wrap; gap: 0.5rem 1.5rem; margin: 0; }
.figures dt { color: var(--muted-foreground); font-size: 0.8125rem; font-weight: 400; }

.figures dd {
  margin: 0;
  font-size: 1.125rem;
  font-weight: 600;
  font-variant-numeric: tabular-nums;
}

.figures dd small {
  display: block;
  color: var(--muted-foreground);
  font-size: 0.75rem;
  font-weight: 400;
}

.badges { display: inline-flex; flex-wrap: wrap; gap: 0.25rem; margin-inline-end: 0.25rem; }
.badges .badge { max-width: 13rem; white-space: normal; }
