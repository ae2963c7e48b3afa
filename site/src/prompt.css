.prompt { box-shadow: 0 10px 30px -18px #6b3a1059 }
.prompt h2 { font-size: 2.4rem; line-height: 1.15 }

.beside-jar { display: flex; align-items: center; gap: 1.5rem }
.beside-jar > .stack { --gap: 0.9rem; flex: 1; min-width: 0 }

@media (max-width: 40rem) {
  .beside-jar { flex-direction: column; align-items: stretch; gap: 0.8rem }
}

.when { color: var(--crust); font-size: 1rem; font-weight: 700 }

.under-way {
  padding: 0.7rem 0.9rem;
  border-radius: var(--radius);
  background: color-mix(in srgb, var(--dough) 30%, transparent);
}

.prompt :global(.corrections) {
  margin-bottom: -0.6rem;
  padding-top: 0.6rem;
  border-top: 1px solid var(--border);
}
