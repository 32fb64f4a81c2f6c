p { margin: 0; }

.findings {
  display: grid;
  gap: 0.375rem;
  align-content: start;
  margin: 0 -0.5rem;
  padding: 0.125rem;
  overflow-y: auto;
  list-style: none;
}

.finding { margin: 0; border: 1px solid transparent; border-radius: 0.75rem; }
.finding.open { border-color: var(--pattern); }

.heading {
  display: flex;
  gap: 0.75rem;
  align-items: center;
  justify-content: start;
  width: 100%;
  padding: 0.5rem;
  border-radius: 0.7rem;
  text-align: start;
}

.heading small { display: block; color: var(--muted-foreground); }
.heading .provisional { color: var(--provisional); font-size: 0.8125rem; font-style: italic; }
.heading .badge { margin-inline-start: auto; }
button.heading:hover { background: var(--secondary); }

.open button.heading {
  border-end-start-radius: 0;
  border-end-end-radius: 0;
  background: var(--highlight);
}

.glyph {
  display: grid;
  flex: none;
  place-items: center;
  width: 2.25rem;
  height: 2.25rem;
  border-radius: 0.5rem;
  background: color-mix(in srgb, currentColor 14%, transparent);
  color: var(--pattern);
  font-size: 1.125rem;
}

.glyph.outlier { color: var(--outlier); }

.evidence { display: grid; gap: 0.75rem; padding: 0.75rem; }

.culprits {
  display: grid;
  grid-template-columns: repeat(auto-fill, minmax(5rem, 1fr));
  gap: 0.25rem;
}

.culprit {
  display: block;
  padding: 0.25rem 0.125rem;
  border-radius: 0.375rem;
  background: var(--secondary);
  font-size: 0.6875rem;
  line-height: 1.35;
  text-align: center;
}

.culprit b { display: block; font-size: 0.8125rem; font-variant-numeric: tabular-nums; }
.culprit:hover { background: var(--accent); }
