svg { display: block; width: 100% }
circle { fill: var(--fill, var(--on-track)); stroke: var(--ink, none); stroke-width: 0.8; transition: translate 0.5s ease-in-out }
circle.finished { fill: var(--made) }

.piles { display: grid; grid-auto-columns: minmax(0, 1fr); grid-auto-flow: column; gap: 0; margin: 0.25rem 0 0 }
.piles > div { margin: 0 0.3rem; padding-top: 0.25rem; border-top: 2px solid var(--road) }
dt { color: var(--muted-foreground); font-size: 0.78rem; font-weight: 400 }
dd { min-height: 3rem; margin: 0; line-height: 1.3; font-variant-numeric: tabular-nums }
dd strong { font-size: 1.2rem }
dd small { display: block; white-space: nowrap }

@media (prefers-reduced-motion: reduce) { circle { transition: none } }
