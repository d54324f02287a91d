.plot { position: relative; flex: 1; min-height: 15rem; border: 1px solid var(--rule) }
svg { position: absolute; width: 100%; height: 100% }
path { fill: var(--fill); shape-rendering: crispEdges; vector-effect: non-scaling-stroke }
.courses { fill: var(--on-track) }
.doses { stroke: var(--made); stroke-width: 2 }
.cursor { stroke: var(--foreground); stroke-dasharray: 3 3 }
