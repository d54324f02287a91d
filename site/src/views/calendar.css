.scroller { overflow-x: auto }

/* Otherwise the browser gives a steeply slanted swipe to the calendar, and the page doesn't scroll. */
.scroller.still { overflow-x: hidden }

.calendar { min-width: calc(var(--heading-width) + 54rem); user-select: none }

.line { display: grid; grid-template-columns: var(--heading-width) minmax(0, 1fr); padding-right: 0.9rem; border-bottom: 1px solid var(--rule) }

.heading {
  position: sticky; left: 0; z-index: 5;
  display: flex; align-items: center; justify-content: space-between; gap: 0.5rem;
  padding-inline: 1rem 0.9rem; background: var(--sheet); box-shadow: 1px 0 var(--rule);
}
.months .heading, .all-roads { color: var(--muted-foreground); font-size: 0.78rem }
.whose { display: flex; gap: 0.25em; min-width: 0 }
.whose strong { overflow: hidden; color: var(--foreground); text-overflow: ellipsis; white-space: nowrap }

.village { display: grid; grid-template-columns: minmax(0, 1fr); gap: 0; flex-shrink: 1; min-width: 0; line-height: 1.3; text-align: start; white-space: normal }
.name { display: flex; align-items: center; gap: 0.35rem; min-width: 0 }
.name :global(svg) { flex: none; width: 0.75rem; height: 0.75rem; color: var(--muted-foreground) }
.village:hover strong { text-decoration: underline }
.village strong { overflow: hidden; text-overflow: ellipsis; white-space: nowrap }
small { color: var(--muted-foreground); font-size: 0.72rem }

.village-delay { display: grid; justify-items: end; line-height: 1.2; font-variant-numeric: tabular-nums }
.village-delay strong { font-size: 1.1rem }

.month-names { container-type: inline-size; position: relative; display: flex; font-size: 0.78rem; line-height: 1.75rem }
.month-names span { padding-left: 0.4rem; border-left: 1px solid var(--rule); font-weight: 550 }
.month-names .rainy { color: var(--rain); background: color-mix(in srgb, var(--rain) 9%, transparent) }
.today { position: absolute; bottom: 0; translate: -50%; border: 5px solid transparent; border-bottom: 6px solid var(--foreground) }

@container (max-width: 30rem) { .month-names span { padding-left: 0; font-size: 0.62rem; text-align: center } }

@media (max-width: 700px) {
  .heading { padding-inline: 0.6rem }
  [role="group"] .heading { flex-direction: column; align-items: stretch; justify-content: center; gap: 0 }
  .village small, .months span:has(+ .whose) { display: none }
  .village-delay { display: block }
  .village-delay strong { font-size: 0.9rem }
}
