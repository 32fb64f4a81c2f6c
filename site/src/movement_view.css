.movement {
  display: grid;
  grid-template-columns: 8.5rem minmax(0, 1fr);
  gap: 0.5rem 1rem;
  align-items: center;
  margin: 0;
}

figcaption { display: grid; gap: 0.375rem; margin: 0; color: inherit; font-size: 0.8125rem; }
small { grid-column: 1 / -1; color: var(--muted-foreground); font-size: 0.75rem; }
.what-moved { line-height: 1.35; }

.thicker { fill: light-dark(#f2793d, #d3581c); }
.thinner { fill: light-dark(#4f9cf0, #2a72cf); }

.map { width: 100%; border-radius: 50%; }
.map circle { filter: blur(7px); }

.map text {
  fill: var(--foreground);
  font-size: 9px;
  font-weight: 600;
  text-anchor: middle;
  dominant-baseline: central;
}

.disc { fill: var(--secondary); }
.rim { fill: none; stroke: var(--input); stroke-width: 1.5; }

.shift {
  display: flex;
  flex-wrap: wrap;
  justify-content: space-between;
  font-variant-numeric: tabular-nums;
}

.shift svg {
  width: 100%;
  height: 0.75rem;
  border: 1px solid var(--border);
  border-radius: 0.25rem;
}

.noise { fill: var(--input); opacity: 0.35; }
