.page { max-width: 90rem; margin-inline: auto; padding: 1rem clamp(0.75rem, 2.5vw, 2rem) 3rem; }
.page, main { display: grid; grid-template-columns: minmax(0, 1fr); gap: 1rem; }

.masthead { display: flex; flex-wrap: wrap; gap: 0.75rem; align-items: center; }
h1 { margin: 0 auto 0 0; font-size: 1.25rem; }

/* A wafer with its notch, in the colors that a thin film gives it. */
.logo {
  width: 2rem;
  height: 2rem;
  border-radius: 50%;
  background: radial-gradient(circle at 35% 30%, #f3c969, #d9709c 35%, #5b5bd6 65%, #22b8c4);
  mask: radial-gradient(circle at 50% 100%, transparent 3px, #000 3.5px);
}

.actions { display: flex; gap: 0.5rem; }
.actions button:not(.primary), .more { border: 1px solid var(--border); background: var(--card); }

.example {
  display: flex;
  flex-wrap: wrap;
  gap: 0 0.75rem;
  align-items: center;
  justify-content: center;
  margin: 0;
  padding: 0.375rem 1rem;
  border-radius: 0.625rem;
  background: color-mix(in srgb, var(--primary) 12%, transparent);
  text-align: center;
}

@media (width < 40rem) {
  h1 { flex: 1; font-size: 1rem; }
  .actions { flex-basis: 100%; order: 1; }
  .actions button { flex: 1; }
}

.workbench { display: grid; grid-template-columns: minmax(0, 1fr); gap: 1rem; }

/* Beside the charts, the warnings scroll within the charts' height. */
@media screen and (width >= 64rem) {
  .workbench { grid-template-columns: minmax(0, 1fr) 25rem; }
  .workbench :global(.warnings) { contain: size; }
}
