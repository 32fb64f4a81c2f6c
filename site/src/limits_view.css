.reference { padding: 0.75rem; border-radius: 0.625rem; background: var(--secondary); }
.reference h3 { margin: 0 0 0.25rem; font-size: 0.875rem; }
