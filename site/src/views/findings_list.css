.findings { display: grid; grid-template-columns: repeat(auto-fill, minmax(min(22rem, 100%), 1fr)); gap: 0.6rem; margin: 0; padding: 0; list-style: none }
li { margin: 0 }

.finding {
  display: grid; grid-template: "village cost" "trouble cost" / minmax(0, 1fr) auto; align-items: center; gap: 0 1rem;
  width: 100%; padding: 0.55rem 0.9rem; border-left: 4px solid var(--fill); border-radius: 6px;
  background: color-mix(in srgb, var(--fill) 12%, transparent); text-align: start;
}
.finding:hover { background: color-mix(in srgb, var(--fill) 24%, transparent) }
strong { grid-area: village; overflow-wrap: anywhere }
.trouble { grid-area: trouble; font-size: 0.85rem; overflow-wrap: anywhere }
.cost { grid-area: cost; color: var(--ink); font-weight: 600; font-variant-numeric: tabular-nums }

.note { margin: 0.8rem 0 0; font-size: 0.82rem }
