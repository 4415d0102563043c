.from-above { width: 100%; height: auto; max-height: 12rem; border-radius: 8px; background: var(--desk) }
.from-above * { vector-effect: non-scaling-stroke }
text { fill: var(--muted-foreground); font-size: 11px; text-anchor: middle }
polygon { fill: var(--tint); fill-opacity: 0.5 }
line { stroke: var(--ink); stroke-width: 4; stroke-linecap: round }
.head { fill: var(--screen); stroke: var(--ink); stroke-width: 1.2 }

.report { fill: none; stroke: var(--ink); stroke-width: 1.5; stroke-dasharray: 5 3; pointer-events: none }
.report.strays { stroke: var(--clash); stroke-width: 2.5 }
