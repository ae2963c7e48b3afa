.measure {
  gap: 0.6rem;
  max-width: none;
  padding: 0.8rem 1rem;
  border-radius: var(--radius);
  background: var(--linen);
}
.measure.due { box-shadow: inset 0 0 0 2px var(--crust) }

.input { width: 8rem; padding-right: 0.3rem }
