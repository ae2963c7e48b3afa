.stage { display: flex; flex: 1; align-items: center; min-width: 0; padding: 0.35rem 0 }
.stage > div { display: flex; flex: 1; flex-wrap: wrap; align-items: center; gap: 0.2rem 0.5rem }
.stage small { flex-basis: 100% }

.chills { background: var(--frost); color: var(--foreground) }
