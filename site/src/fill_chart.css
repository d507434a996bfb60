figure { margin: 0 0 1.25rem; padding: .75rem 1.25rem 0 3.25rem }
.chart { display: block; width: 100%; height: 13rem; overflow: visible }
line { stroke: var(--border) }
line.today { stroke: var(--muted-foreground) }
text { fill: var(--muted-foreground); font-size: .75rem }
.amount { text-anchor: end; dominant-baseline: middle }
.day { text-anchor: middle }

polygon { fill: var(--oil); opacity: .22 }
polyline { fill: none; stroke-width: 2; stroke-linejoin: round; vector-effect: non-scaling-stroke }
.recorded { stroke: var(--oil) }
.estimated { stroke: var(--primary-text); stroke-dasharray: 6 5 }
circle { fill: var(--primary-text); stroke: var(--primary-text); stroke-width: 1.5 }
circle.outdated { fill: var(--background); stroke: var(--muted-foreground) }

figcaption { gap: .25rem 1.25rem; margin-top: 2.25rem; color: var(--muted-foreground); font-size: .8rem }
.key::before { content: ""; display: inline-block; width: 1.25rem; margin-inline-end: .4rem; vertical-align: middle }
.solid::before { border-top: 2px solid var(--oil) }
.dashed::before { border-top: 2px dashed var(--primary-text) }
.dot::before { width: .65rem; height: .65rem; border-radius: 50%; background: var(--primary-text) }
.hollow::before { border: 1.5px solid; background: none }
