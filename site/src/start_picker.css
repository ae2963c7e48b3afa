.start-picker {
  display: grid;
  justify-items: start;
  gap: 0.25rem;
  padding: 0.8rem 1rem;
  border-radius: var(--radius);
  background: var(--linen);
}

input { width: 100% }
strong { white-space: nowrap }
