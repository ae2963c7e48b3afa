.reminders { padding-top: 0.9rem; border-top: 1px solid var(--border); font-size: 0.9rem }
