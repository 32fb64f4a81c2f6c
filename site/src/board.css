.read-out { margin-inline-end: auto; font-variant-numeric: tabular-nums; }

.empty { gap: 0.75rem; min-height: 18rem; align-content: center; justify-content: center; }

/* The margins hold the axis on the left, and the limits' values on the right. */
.plots { position: relative; margin-inline: 2.5rem 2.75rem; }

h3 {
  display: flex;
  gap: 0.75rem;
  align-items: baseline;
  margin: 0.875rem 0 0.375rem;
  font-size: 0.8125rem;
  font-weight: 500;
  white-space: nowrap;
}

h3 > * { z-index: 1; background: var(--card); pointer-events: none; }
h3 b { font-size: 0.9375rem; font-variant-numeric: tabular-nums; }
h3 small { color: var(--muted-foreground); font-size: 0.75rem; font-weight: 400; }
.figure[data-series="center"] { color: var(--center); }
.figure[data-series="edge"] { color: var(--edge); }

.lane { position: relative; height: 1.75rem; }

.band {
  position: absolute;
  inset-block: 0.125rem;
  border-radius: 0.375rem;
  background: var(--secondary);
  font-size: 0.75rem;
  font-weight: 500;
  line-height: 1.5rem;
  container-type: inline-size;
}

.band span {
  display: block;
  overflow: hidden;
  padding-inline: 1.25rem 0.25rem;
  text-overflow: ellipsis;
  white-space: nowrap;
}

.band.learning {
  background: repeating-linear-gradient(135deg, var(--secondary) 0 6px, transparent 6px 12px);
}

@container (width < 4rem) { .band span { opacity: 0; } }

.pin {
  position: absolute;
  inset-block: 0 1.5rem;
  border-left: 1px dashed var(--input);
  pointer-events: none;
}

.pin span {
  position: absolute;
  display: grid;
  place-items: center;
  width: 1.75rem;
  height: 1.75rem;
  translate: -50%;
  border: 2px solid var(--card);
  border-radius: 50%;
  background: var(--foreground);
  color: var(--card);
  font-size: 0.8125rem;
  pointer-events: auto;
}

.column {
  position: absolute;
  inset-block: 1.75rem 1.5rem;
  translate: -50%;
  border-radius: 0.25rem;
  cursor: pointer;
}

.column:hover { background: color-mix(in srgb, var(--foreground) 8%, transparent); }

.legend {
  display: flex;
  flex-wrap: wrap;
  gap: 0.25rem 1.25rem;
  margin: 0;
  padding: 0;
  color: var(--muted-foreground);
  font-size: 0.75rem;
  list-style: none;
}

.legend li { display: flex; gap: 0.375rem; align-items: center; margin: 0; }
.legend li::before { content: ""; box-sizing: border-box; width: 0.625rem; height: 0.625rem; }
.legend .limit::before { width: 1rem; height: 0; border-top: 1.5px dashed var(--limit); }

.legend .settled::before {
  width: 1rem;
  background: var(--settled);
  outline: 1px solid var(--border);
}

.legend .outlier::before { border-radius: 50%; background: var(--outlier); }
.legend .pattern::before { border: 2px solid var(--pattern); border-radius: 50%; }
.legend .provisional::before { width: 1rem; height: 0; border-top: 2px dotted var(--provisional); }
.legend .provisional-dot::before { border: 2px solid var(--provisional); border-radius: 50%; }

.frame { display: flex; gap: 0.75rem; align-items: center; }
.frame input { width: 8rem; }
