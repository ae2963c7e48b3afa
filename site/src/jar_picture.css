figure { flex: none; align-self: center; width: 9.5rem; margin: 0 }
svg { display: block; width: 100%; margin: auto }
figcaption { color: var(--muted-foreground); font-size: 0.95rem; text-align: center }
strong { color: var(--crust) }

.shadow { fill: #4a2a0a1f }
.glass { fill: light-dark(#eef5f4, #ffffff12); stroke: light-dark(#a9bcbb, #71807f); stroke-width: 2.5 }
.dough { fill: var(--dough); transition: d 0.8s ease-out }
.bubble { fill: light-dark(#fff6e2, #ead3a6); stroke: #b98a4466; transition: cy 0.8s ease-out }
.band { stroke: #c9603c; stroke-width: 4; stroke-linecap: round }
.mark { stroke: var(--leaf); stroke-width: 2; stroke-dasharray: 5 4 }
.shine { stroke: #ffffff66; stroke-width: 4; stroke-linecap: round }
.lid { fill: #b98a55 }
text { fill: var(--leaf); font-size: 12px; font-weight: 700; text-anchor: end }

@media (max-width: 40rem) {
  svg { width: 6.5rem }
}

@media (prefers-reduced-motion: reduce) {
  .dough, .bubble { transition: none }
}
