.pair { display: flex; align-items: end; gap: 0.8rem }
.pair > label { flex: 1; min-width: 0 }
