/* The button is larger than its dot, so that it's easy to catch. */
.visit { position: absolute; bottom: calc(var(--road-at) - 15px); z-index: 2; display: grid; place-items: center; width: 22px; height: 30px; min-height: 0; padding: 0; translate: -50%; background: none; cursor: grab; touch-action: pan-y; scroll-margin: 4rem 2rem var(--room-for-details, 9rem) calc(var(--heading-width) + 2rem) }
.dot {
  width: 15px; height: 15px; border-radius: 50%;
  background: var(--ink, var(--made)); color: var(--sheet); box-shadow: 0 0 0 2px var(--sheet);
  font-size: 11px; font-weight: 800; line-height: 15px; text-align: center;
}
.visit:is([data-cause="closure"], [data-cause="clash"]) .dot { background: var(--sheet); color: var(--ink); box-shadow: 0 0 0 1.5px var(--ink); font-size: 14px }

.closure {
  --drop: color-mix(in srgb, var(--rain) 26%, transparent);
  position: absolute; inset-block: 0; min-width: 3px; min-height: 0; height: auto; padding: 0; border-radius: 0;
  background: repeating-linear-gradient(115deg, var(--drop) 0 1.5px, transparent 1.5px 7px), color-mix(in srgb, var(--rain) 10%, transparent);
}
button.closure { box-shadow: inset 2px 0 var(--rain), inset -2px 0 var(--rain) }
.echo { pointer-events: none }

.visit:hover .dot { scale: 1.2 }
.visit[aria-pressed="true"] { z-index: 3 }
.visit[aria-pressed="true"] .dot { outline: 2px solid var(--foreground); outline-offset: 2px }

button.closure { z-index: 1; cursor: grab }
button.closure[aria-pressed="true"] { box-shadow: inset 0 0 0 2px var(--rain); touch-action: pan-y }

/* The ends reach mostly outward, so that a short closure still has a middle to hold. */
.edge { position: absolute; inset-block: 0; width: 9px; cursor: ew-resize }
.edge.first { left: -7px }
.edge.last { right: -7px }

.tag {
  position: absolute; left: 50%; z-index: 4; padding: 1px 6px; border-radius: 4px; translate: -50%;
  background: var(--foreground); color: var(--sheet); font-size: 0.72rem; line-height: 1.4; white-space: nowrap; pointer-events: none;
}
.visit .tag { bottom: 100% }
.closure .tag { top: 4px }
.visit:not(:hover, [aria-pressed="true"]) .tag, .closure:not(:hover, [aria-pressed="true"]) .tag { display: none }
