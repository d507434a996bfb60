.drum { flex: none; width: var(--drum-width, 5rem); height: auto }
.inside { fill: var(--muted) }
.oil { fill: var(--oil); transition: y .2s, height .2s }
.shine { fill: white; opacity: .22 }
.wall, .rim { fill: none; stroke: var(--steel); stroke-linecap: round }
.wall { stroke-width: 2.5 }
.rim { stroke-width: 5 }
text { fill: var(--muted-foreground); font-size: 28px; font-weight: 700; text-anchor: middle }

.level { display: inline-flex; align-items: center; gap: .5rem; max-width: 100% }
.number { flex: none; min-width: 5ch; text-align: end; white-space: nowrap }
.track { width: 4.5rem; height: .5rem; overflow: hidden; border-radius: 1rem; background: var(--border) }
.fill { display: block; height: 100%; background: var(--oil) }
