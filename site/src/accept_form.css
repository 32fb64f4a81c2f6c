.ends { display: grid; grid-template-columns: 1fr 1fr; gap: 1rem; }

.preview { --chart-height: 6rem; margin-inline: 2.5rem 2.75rem; }
.preview h3 { margin: 0.5rem 0 0.25rem; font-size: 0.8125rem; font-weight: 400; }

.move { margin: 0.25rem 0 0; font-weight: 600; }

footer small { align-self: center; margin-inline-end: auto; }
