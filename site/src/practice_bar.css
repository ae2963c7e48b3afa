.bar {
  display: flex;
  flex-wrap: wrap;
  align-items: center;
  justify-content: space-between;
  gap: 0.5rem 1rem;
  margin-bottom: 1.1rem;
}
.bar p { max-width: none; margin: 0 }

.practicing {
  position: sticky;
  top: 0.5rem;
  z-index: 5;
  padding: 0.6rem 0.7rem 0.6rem 1.2rem;
  border: 2px dashed var(--crust);
  border-radius: 18px;
  background: var(--paper);
}
