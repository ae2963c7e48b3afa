@import "stet/look";

@palette { color: #a4501b; gray: warm }

:root {
  --radius: 10px;
  --font-size: 16px;
  --font-heading: "Iowan Old Style", "Palatino Linotype", Palatino, Georgia, serif;

  --linen: light-dark(#f7efe2, #1b1612);
  --paper: light-dark(#fffcf6, #26201a);
  --crust: light-dark(#a4501b, #e9a066);
  --dough: light-dark(#f1d5a0, #c9a468);
  --cold: light-dark(#21709b, #7cc3e8);
  --frost: light-dark(#bfe2f3, #2f5d75);
  --night: light-dark(#5a62e029, #a9a4ff24);
  --night-text: light-dark(#55528c, #b9b5f0);
  --leaf: light-dark(#53762f, #a0c47a);
  --secondary: light-dark(#f6e9d2, #352d25);
  --alarm: light-dark(#c2261f, #ff8a80);
}

body { min-height: 100dvh; background: var(--linen) }

.page { max-width: 74rem; margin: 0 auto; padding: 1.25rem 1.5rem 4rem; overflow-wrap: anywhere }

.masthead {
  display: flex;
  flex-wrap: wrap;
  align-items: center;
  justify-content: space-between;
  gap: 0.5rem 2rem;
  margin-bottom: 1.25rem;
}
.masthead h1 { display: flex; align-items: center; gap: 0.5rem; margin: 0; font-size: 1.55rem }
.masthead h1 svg { color: var(--crust) }

.panel {
  display: grid;
  grid-template-columns: minmax(0, 1fr);
  align-content: start;
  gap: 0.9rem;
  padding: 1.4rem 1.5rem;
  border: 1px solid var(--border);
  border-radius: 18px;
  background: var(--paper);
}
.panel h2 { margin: 0; font-family: var(--font-heading); font-size: 1.35rem }
.panel p { max-width: none; margin: 0 }

.legend {
  display: flex;
  flex-wrap: wrap;
  gap: 0.2rem 1.1rem;
  margin: 0;
  padding: 0;
  color: var(--muted-foreground);
  font-size: 0.85rem;
}
.legend li { display: flex; align-items: center; gap: 0.4rem; margin: 0 }
:where(.legend li)::before { content: ""; box-sizing: border-box; width: 1.1rem; height: 0.75rem; border-radius: 3px }

.two-columns { display: grid; grid-template-columns: minmax(0, 1fr) 25rem; gap: 1.1rem; align-items: start }
.two-columns > .stack { --gap: 1.1rem; min-width: 0 }

@media (max-width: 62rem) {
  .two-columns { grid-template-columns: minmax(0, 1fr) }

  /* In one column, the notices come straight after the first panel, and the chart comes last. */
  .two-columns > .stack { display: contents }
  .two-columns .lead { order: -2 }
  .two-columns .notice { order: -1 }
  .two-columns .rise { order: 1 }
}

@media (max-width: 40rem) {
  .page { padding: 0.9rem 0.7rem 3rem }
  .panel { padding: 1.1rem 1rem }
}
