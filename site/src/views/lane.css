.lane { --road-at: 22px; position: relative; display: flex; height: 70px; cursor: crosshair }
.lane.finger-draws { touch-action: pan-y }
.lane.thin { height: 28px }
.month { border-left: 1px solid var(--rule); pointer-events: none }

.road, .backlog, .gap { position: absolute; pointer-events: none }
.road { inset: auto 0 calc(var(--road-at) - 1px); height: 2px; background: var(--road) }
.backlog { inset: 3px 0 auto; width: 100%; height: calc(100% - var(--road-at) - 4px) }
.backlog path { fill: var(--fill); shape-rendering: crispEdges }

.gap { bottom: 0; overflow: hidden; color: var(--muted-foreground); font-size: 0.68rem; line-height: 14px; text-align: center }
.gap.short { color: var(--alarm); font-weight: 700 }
