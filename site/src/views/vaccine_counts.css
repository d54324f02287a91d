.vaccine { font-weight: 600; overflow-wrap: anywhere }
.to-pack { color: var(--made) }
.remarks { color: var(--muted-foreground) }
.too-soon { color: var(--alarm); font-weight: 600 }

/* The rows are tight, so that twelve fit under the calendar. */
.by-vaccine { flex-basis: 100%; min-width: 0; margin: 0; padding: 0; overflow: visible }
.by-vaccine :global(:is(tr, th, td)) { height: auto }
.by-vaccine :global(:is(th, td)) { min-width: 0; padding: 1px 0.55rem 1px 0; font-size: 0.78rem; line-height: 1.25 }
.by-vaccine :global(th) { font-size: 0.7rem; vertical-align: bottom; white-space: normal }
.by-vaccine :global(.numeric) { width: 3rem }
.by-vaccine :global(td:first-child) { min-width: 7rem }

/* The notes go on a line of their own, so that nothing has to be scrolled to sideways. */
@media (max-width: 700px) {
  .by-vaccine :global(tr) { display: flex; flex-wrap: wrap; padding-block: 0.2rem; border-bottom: 1px solid var(--rule) }
  .by-vaccine :global(:is(th, td)) { padding-right: 0; border: 0; box-shadow: none }
  .by-vaccine :global(:is(th, td):first-child) { flex: 1 1 0; min-width: 0 }
  .by-vaccine :global(.numeric) { flex: 0 0 2.1rem }
  .by-vaccine :global(.numeric:nth-last-child(2)) { flex-basis: 2.6rem }
  .by-vaccine :global(td:last-child) { flex-basis: 100% }
  .by-vaccine :global(th:last-child) { display: none }
}
