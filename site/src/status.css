.banner {
  --lamp: var(--primary-text);
  display: flex;
  flex-wrap: wrap;
  gap: 0.5rem 1rem;
  align-items: center;
  padding: 0.875rem clamp(0.75rem, 2vw, 1.25rem);
  border: 1px solid color-mix(in srgb, var(--lamp) 30%, var(--card));
  border-radius: 0.875rem;
  background: linear-gradient(90deg, color-mix(in srgb, var(--lamp) 9%, var(--card)), var(--card) 60%);
}

.banner.good { --lamp: var(--success); }
.banner.bad { --lamp: var(--outlier); }

.banner > div { flex: 1 1 15rem; }
h2 { margin: 0; font-size: 1.125rem; }
p { margin: 0; }

.lamp {
  display: grid;
  place-items: center;
  width: 2.75rem;
  height: 2.75rem;
  border-radius: 50%;
  background: var(--lamp);
  color: var(--card);
  font-size: 1.25rem;
}

.tally { display: grid; grid-template-columns: repeat(10, 0.875rem); gap: 0.25rem; }
.tally span { aspect-ratio: 1; border: 1px solid var(--input); border-radius: 50%; }
.tally .filled { border-color: var(--lamp); background: var(--lamp); }
