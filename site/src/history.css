.baseline { flex-wrap: wrap; }
.baseline > div { flex: 1 1 14rem; }
