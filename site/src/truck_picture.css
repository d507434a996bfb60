svg { flex: 0 1 26rem; min-width: 0; height: auto }
.room { fill: var(--muted) }
.slice { fill: var(--oil); stroke: var(--card); stroke-width: 1.5 }
.slice:hover { filter: brightness(1.1) }
text { fill: #422006; font-size: 11px; font-weight: 600; text-anchor: middle; pointer-events: none }
.shell-plate { fill: none; stroke: var(--steel); stroke-width: 3 }
.steel { fill: var(--steel) }
.cab { fill: var(--primary) }
circle { fill: var(--card); stroke: light-dark(#292524, #d6d3d1); stroke-width: 10 }
