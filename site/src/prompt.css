.prompt { box-shadow: 0 10px 30px -18px #6b3a1059 }
.prompt h2 { font-size: 2.4rem; line-height: 1.15 }

.when { color: var(--crust); font-size: 1rem; font-weight: 700 }

.under-way {
  padding: 0.7rem 0.9rem;
  border-radius: var(--radius);
  background: color-mix(in srgb, var(--dough) 30%, transparent);
}

.prompt :global(.corrections) {
  margin-bottom: -0.6rem;
  padding-top: 0.6rem;
  border-top: 1px solid var(--border);
}
