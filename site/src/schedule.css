.schedule { list-style: none; margin: 0; padding: 0 }

.day {
  margin: 0.9rem 0 0.3rem;
  color: var(--muted-foreground);
  font-size: 0.75rem;
  font-weight: 700;
  letter-spacing: 0.08em;
  text-transform: uppercase;
}
.day:first-child { margin-top: 0 }

.step {
  --tone: var(--crust);
  position: relative;
  display: grid;
  grid-template-columns: 4.6rem 1.6rem minmax(0, 1fr);
  gap: 0.7rem;
  margin: 0;
  padding: 0.4rem 0;
  line-height: 1.6rem;
}
.step.cold { --tone: var(--cold) }
.step.clash { --tone: var(--alarm) }
.step.done { --tone: var(--leaf); color: var(--muted-foreground) }

/* A thread joins the dots. */
.step::before {
  content: "";
  position: absolute;
  inset: 0 auto 0 calc(6.1rem - 1px);
  border-left: 2px solid var(--border);
}

time { text-align: right; font-variant-numeric: tabular-nums; white-space: nowrap }
.step > div { display: flex; flex-wrap: wrap; align-items: baseline; gap: 0 0.5rem }
small { color: var(--muted-foreground) }
.minor strong { font-weight: 400 }

.dot {
  position: relative;
  display: grid;
  place-items: center;
  height: 1.6rem;
  border-radius: 50%;
  background: var(--tone);
  color: var(--paper);
  font-size: 0.85rem;
}
.minor:not(.done, .clash) .dot { scale: 0.5 }
