.frame { padding: 1.4rem 0.8rem 1.6rem 2.6rem }
.chart { display: block; width: 100%; height: 13rem; overflow: visible }

text { fill: var(--muted-foreground); font-size: 12px; text-anchor: middle }
polyline { fill: none; stroke-linejoin: round; vector-effect: non-scaling-stroke }

.away { fill: var(--night) }
.away-label { fill: var(--night-text) }
.chilled { fill: var(--frost) }
.chilled-label { fill: var(--foreground) }
.level { stroke: var(--border) }
.level-label { text-anchor: end }
.under { fill: var(--dough); opacity: 0.45 }
.expected { stroke: var(--muted-foreground); stroke-width: 1.5; stroke-dasharray: 2 4 }
.fitted { stroke: var(--crust); stroke-width: 3 }
.now { stroke: var(--foreground) }
.target { stroke: var(--leaf); stroke-dasharray: 6 4 }
.ready { fill: var(--leaf) }
.ready-label { fill: var(--leaf); font-size: 13px; font-weight: 700; text-anchor: start }
.ready-label.leads { text-anchor: end }
.reading { fill: var(--paper); stroke: var(--crust); stroke-width: 2.5 }

.key-reading::before { width: 0.75rem; border: 2.5px solid var(--crust); border-radius: 50% }
.key-fitted::before { height: 3px; background: var(--crust) }
.key-expected::before { height: 0; border-top: 2px dotted var(--muted-foreground) }
