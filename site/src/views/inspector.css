.inspector { display: flex; flex-wrap: wrap; align-items: center; gap: 0.6rem 2rem; min-height: 6.4rem; padding: 0.6rem 1rem }

.inspector :global(.story) { flex: 1 1 20rem; padding-left: 0.8rem; border-left: 4px solid var(--fill, var(--rule)) }
.inspector :global(h2) { margin: 0; font-size: 1.1rem }
.inspector :global(p) { margin: 0.15rem 0 0; max-width: 44rem; font-size: 0.9rem; line-height: 1.4 }

/* Several vaccines' counts go beside the rest. */
@media (min-width: 1100px) {
  .inspector:has(:global(.by-vaccine)) { display: grid; grid-template: "story counts" auto "remedies counts" 1fr / 27rem minmax(0, 1fr); align-items: start }
  .inspector :global(.by-vaccine) { grid-area: counts }
}

/* With many villages, the details stay in sight while the calendar scrolls. */
@media (min-width: 1100px) and (min-height: 700px) {
  .inspector { position: sticky; bottom: 0; z-index: 6; background: var(--sheet); box-shadow: 0 -1px var(--rule) }
  .inspector:has(:global(.by-vaccine)) { max-height: var(--details-height); overflow-y: auto }
  .inspector.held:has(:global(.by-vaccine)) { height: var(--height-at-press) }
}
