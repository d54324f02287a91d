.lane { --road-at: 22px; position: relative; display: flex; height: 70px }
.lane.thin { height: 28px }
.month { border-left: 1px solid var(--rule); pointer-events: none }

.road, .backlog, .gap { position: absolute; pointer-events: none }
.road { inset: auto 0 calc(var(--road-at) - 1px); height: 2px; background: var(--road) }
.backlog { inset: 3px 0 auto; width: 100%; height: calc(100% - var(--road-at) - 4px) }
.backlog path { fill: var(--fill); shape-rendering: crispEdges }

.gap { bottom: 0; overflow: hidden; color: var(--muted-foreground); font-size: 0.68rem; line-height: 14px; text-align: center }
.gap.short { color: var(--alarm); font-weight: 700 }

/* The button is larger than its dot, so that it's easy to catch. */
.visit { position: absolute; bottom: calc(var(--road-at) - 15px); z-index: 2; display: grid; place-items: center; width: 22px; height: 30px; min-height: 0; padding: 0; translate: -50%; background: none }
.dot {
  width: 15px; height: 15px; border-radius: 50%;
  background: var(--ink, var(--made)); color: var(--sheet); box-shadow: 0 0 0 2px var(--sheet);
  font-size: 11px; font-weight: 800; line-height: 15px; text-align: center;
}
.visit:is([data-cause="closure"], [data-cause="clash"]) .dot { background: var(--sheet); color: var(--ink); box-shadow: 0 0 0 1.5px var(--ink); font-size: 14px }

.closure {
  --drop: color-mix(in srgb, var(--rain) 26%, transparent);
  position: absolute; inset-block: 0; min-width: 3px; min-height: 0; height: auto; padding: 0; border-radius: 0;
  background: repeating-linear-gradient(115deg, var(--drop) 0 1.5px, transparent 1.5px 7px), color-mix(in srgb, var(--rain) 10%, transparent);
}
button.closure { box-shadow: inset 2px 0 var(--rain), inset -2px 0 var(--rain) }
.echo { pointer-events: none }
