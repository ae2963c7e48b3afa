.ready-by { display: grid; gap: 0.3rem; max-width: none; padding-top: 0.9rem; border-top: 1px solid var(--border) }
.ready-by .row { align-items: end }
