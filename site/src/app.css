.page { max-width: 90rem; margin-inline: auto; padding: 1rem clamp(0.75rem, 2.5vw, 2rem) 3rem; }
.page, main { display: grid; grid-template-columns: minmax(0, 1fr); gap: 1rem; }

.masthead { display: flex; flex-wrap: wrap; gap: 0.75rem; align-items: center; }
h1 { margin: 0 auto 0 0; font-size: 1.25rem; }

/* A wafer with its notch, in the colors that a thin film gives it. */
.logo {
  width: 2rem;
  height: 2rem;
  border-radius: 50%;
  background: radial-gradient(circle at 35% 30%, #f3c969, #d9709c 35%, #5b5bd6 65%, #22b8c4);
  mask: radial-gradient(circle at 50% 100%, transparent 3px, #000 3.5px);
}
