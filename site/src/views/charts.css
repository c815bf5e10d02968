.chart { border-top: 1px solid var(--border); background: var(--grid-line) }
small { font-size: 0.72rem; color: var(--muted-foreground) }
.key::before { content: ""; display: inline-block; width: 0.9rem; margin: 0 0.35rem 0.22rem 0; border-top: 1px dashed }
.plot { position: relative; height: 52px; margin-top: 12px }
svg { display: block; width: 100%; height: 100%; overflow: visible }
.line { position: absolute; inset-inline: 0; border-top: 1px dashed var(--muted-foreground); pointer-events: none }
polyline { fill: none; stroke: var(--muted-foreground); stroke-dasharray: 3 2; vector-effect: non-scaling-stroke }
.desk path { fill: var(--wave) }
.pool path { fill: var(--spare); opacity: 0.8 }

.spending .plot { height: 58px; margin-top: 26px }
.column { display: flex; flex-direction: column; align-items: safe center; justify-content: flex-end }
.column > div { flex: none; width: 56% }
.amount { z-index: 1; margin-bottom: 2px; padding-inline: 0.3rem; border-radius: 4px; background: var(--card); font-size: 0.72rem; font-weight: 650; white-space: nowrap }
.fees { min-height: 2px; background: var(--early) }
.purchases { background: light-dark(#8ea6c4, #4b6585) }
