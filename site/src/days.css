.days { display: grid; grid-template-columns: auto minmax(0, 1fr); align-items: center; gap: 0.45rem 0.8rem }

.name { font-size: 0.85rem; font-weight: 700; text-transform: capitalize; white-space: nowrap }

.scale {
  grid-column: -2;
  display: grid;
  grid-template-columns: repeat(3, 1fr);
  padding: 0 12.5%;
  color: var(--muted-foreground);
  font-size: 0.75rem;
  text-align: center;
  white-space: nowrap;
}

.strip {
  position: relative;
  height: 2.9rem;
  border-radius: 8px;
  background: linear-gradient(to left, var(--border) 1px, transparent 0) 0 0 / 25% var(--linen);
}
.strip > span { position: absolute }

.in-away {
  inset-block: 0;
  overflow: hidden;
  border-radius: 6px;
  background: var(--night);
  color: var(--night-text);
  font-size: 0.72rem;
  line-height: 1.15rem;
  text-align: center;
  white-space: nowrap;
}
.in-counter, .in-fridge { top: 1.35rem; height: 0.95rem }
.in-counter, .key-counter::before { background: var(--dough) }
.in-fridge, .key-fridge::before { background: light-dark(#8fcbea, #4a93ba) }
.key-away::before { background: var(--night) }
.key-pin::before { width: 0.3rem; background: var(--crust) }
.key-done::before { width: 0.3rem; background: var(--leaf) }

.pin { top: 1.05rem; height: 1.55rem; min-width: 3px; border-radius: 3px; background: var(--crust) }
.pin.finished { background: var(--leaf) }
.pin.warned { background: var(--alarm); box-shadow: 0 0 0 2px #ff3b3040 }

.now { inset-block: -2px; border-left: 1.5px solid var(--foreground) }
.now::before {
  content: "";
  position: absolute;
  top: -2px;
  left: -5.5px;
  border: 5px solid transparent;
  border-top: 7px solid var(--foreground);
}

.wanted { inset-block: -2px; border-left: 2px dashed var(--leaf) }
.wanted::before {
  content: "";
  position: absolute;
  top: -2px;
  left: -6px;
  width: 10px;
  height: 10px;
  border-radius: 50%;
  background: var(--leaf);
}
.key-wanted::before { width: 0.75rem; border-radius: 50%; background: var(--leaf) }

@media (max-width: 40rem) {
  .days { grid-template-columns: minmax(0, 1fr); gap: 0.2rem }
}
