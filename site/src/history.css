/* The look would cut a line that doesn't fit. */
.list small { overflow-wrap: anywhere; white-space: normal; }

.baseline { flex-wrap: wrap; }
.baseline > div { flex: 1 1 14rem; }
.baseline .figures { flex: 2 1 20rem; }
.baseline .figures > div { flex: 0 1 14rem; white-space: nowrap; }
.recovery { margin: 0.25rem 0 0; }

.reference { padding: 0.75rem; border-radius: 0.625rem; background: var(--secondary); }
.reference h3 { margin: 0 0 0.25rem; font-size: 0.875rem; }

.work { flex-wrap: wrap; gap: 0.25rem 0.75rem; align-items: center; justify-content: end; }
.work > div { flex: 1 1 14rem; }
