.halves {
  display: grid;
  grid-template-columns: repeat(auto-fit, minmax(min(16rem, 100%), 1fr));
  gap: 1.5rem;
}

small { text-align: center; }

.wafer {
  display: grid;
  grid-template: ". top ." 1fr "left center right" 1fr ". bottom ." 1fr / 1fr 1fr 1fr;
  gap: 0.5rem;
  align-items: center;
  width: min(19rem, 100%);
  aspect-ratio: 1;
  margin-inline: auto;
  padding: 0 0.75rem 1.25rem;
  border-radius: 50%;
  background: radial-gradient(circle at 42% 38%, #a03f86, #5140b5 38%, #1f5fa8 62%, #0f7f86 85%);
  mask: radial-gradient(circle at 50% 100%, transparent 7px, #000 8px);
}

.wafer label { display: block; min-width: 0; color: #fff; text-align: center; }

.wafer input {
  width: 100%;
  padding-inline: 0.25rem;
  background: var(--card);
  color: var(--foreground);
  outline-color: #fff;
  text-align: center;
}

.spot-center { grid-area: center; }
.spot-top { grid-area: top; }
.spot-right { grid-area: right; }
.spot-bottom { grid-area: bottom; }
.spot-left { grid-area: left; }
