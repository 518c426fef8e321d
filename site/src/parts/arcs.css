.arcs { overflow-x: auto }
svg { display: block; width: 100%; max-width: none }
path { fill: none; stroke: var(--estimate); opacity: 0.3 }
path.is-split { stroke: var(--dispute); opacity: 0.85 }
circle { fill: var(--estimate) }
.example circle { fill: var(--example) }
.ungraded circle { fill: var(--paper); stroke: var(--muted-foreground); stroke-dasharray: 3 3 }
.grade { fill: var(--paper); font-size: 10px; font-weight: 700; text-anchor: middle }
.name { fill: var(--foreground); font-size: 13px; text-anchor: end }
