.start-picker {
  display: grid;
  justify-items: start;
  gap: 0.5rem;
  padding: 0.8rem 1rem;
  border-radius: var(--radius);
  background: var(--linen);
}

input { width: 100% }
