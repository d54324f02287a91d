.story .row { --gap: 0.1rem }
.story h2 { min-width: 11rem }
.story strong { color: var(--ink, var(--made)); overflow-wrap: anywhere }

.counts { display: flex; flex-wrap: wrap; gap: 0.3rem 1rem; margin: 0 }
.counts dt { color: var(--muted-foreground); font-size: 0.72rem; font-weight: 400 }
.counts dd { margin: 0; font-size: 1.35rem; font-variant-numeric: tabular-nums }
.counts > div { margin: 0 }
.pack { padding-left: 1rem; border-left: 1px solid var(--rule) }
.pack dd { color: var(--made); font-weight: 700 }

.remedies { display: grid; flex: 0 1 27rem; gap: 0.35rem }
.remedy { justify-content: space-between; height: auto; padding-block: 0.3rem; font-size: 0.84rem; text-align: start; white-space: normal }
.remedy small { color: inherit; font-weight: 400; white-space: nowrap }
.remedy:has(.losses) { display: grid; grid-template-columns: minmax(0, 1fr) auto; row-gap: 0 }
.losses { grid-column: 1 / -1; font-size: 0.76rem; font-weight: 400; overflow-wrap: anywhere }
.remedies .small-print { margin: 0; font-size: 0.72rem }
