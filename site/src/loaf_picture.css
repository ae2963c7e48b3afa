.loaf { flex: none; align-self: center; width: 12rem }

.board { fill: light-dark(#c9a375, #7a5c3b) }
.boule { transform: scale(0.94, 0.75); transform-origin: 100px 151px }
.crust { fill: var(--dough) }
.flour { fill: none; stroke: #fffaf0b0; stroke-width: 3; stroke-dasharray: 0 7; stroke-linecap: round }
.score { fill: #f6dfb0; stroke: #6f3410; stroke-width: 2; stroke-linejoin: round; opacity: 0 }
.steam { fill: none; stroke: var(--muted-foreground); stroke-width: 3; stroke-linecap: round; opacity: 0 }

.baked .boule { transform: none }
.baked .crust { fill: #b4641f }
.baked .score { opacity: 1 }
.baked .steam { opacity: 0.35 }

@media (prefers-reduced-motion: no-preference) {
  .boule, path { transition: 1.5s ease-out }
}
