/* The look would cut a line that doesn't fit. */
.list :global(small) { overflow-wrap: anywhere; white-space: normal; }

.baseline { flex-wrap: wrap; }
.baseline > div { flex: 1 1 14rem; }
.baseline :global(.figures) { flex: 2 1 20rem; }
.baseline :global(.figures > div) { flex: 0 1 14rem; white-space: nowrap; }
.recovery { margin: 0.25rem 0 0; }

.work { flex-wrap: wrap; gap: 0.25rem 0.75rem; align-items: center; justify-content: end; }
.work > div { flex: 1 1 14rem; }
