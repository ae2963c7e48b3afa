.absence { display: grid; gap: 0.7rem; padding: 0.9rem 1rem; border-radius: var(--radius); background: var(--linen) }

input { width: auto }
.label { flex: 1 1 12rem; font-weight: 700 }

.weekdays { display: flex; flex-wrap: wrap; gap: 3px }
.weekdays button { min-width: 2.5rem; padding-inline: 0.3rem; background: var(--paper) }
.weekdays [aria-pressed="true"] { background: var(--night-text); color: var(--paper) }
