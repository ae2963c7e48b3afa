.lie-in { --gap: 0.4rem; --secondary: var(--frost); margin: 0.2rem 0 }
