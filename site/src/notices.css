.notice {
  display: grid;
  grid-template-columns: auto minmax(0, 1fr);
  gap: 0.8rem;
  padding: 1rem 1.3rem;
  border: 1px solid color-mix(in srgb, var(--tone) 35%, transparent);
  border-radius: 18px;
  background: color-mix(in srgb, var(--tone) 11%, var(--background));
}
.notice > :global(svg) { color: var(--tone); font-size: 1.3rem }
.notice > div { display: grid; gap: 0.3rem; font-size: 0.93rem; line-height: 1.4 }
.notice p, .notice ul { margin: 0; padding: 0; list-style: none }
.notice li { margin: 0 }
.notice label { margin-top: 0.4rem; font-size: 0.9rem }

.ready { --tone: var(--leaf) }
.warnings, .late { --tone: var(--alarm) }
.fridge { --tone: var(--cold) }
