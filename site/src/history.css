.baseline { flex-wrap: wrap; }
.baseline > div { flex: 1 1 14rem; }
.baseline .figures { flex: 2 1 20rem; }
.baseline .figures > div { flex: 0 1 14rem; white-space: nowrap; }
.recovery { margin: 0.25rem 0 0; }

.work { gap: 0.75rem; align-items: center; }
