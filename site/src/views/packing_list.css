.controls { margin-bottom: 0.75rem }
.controls select { width: auto }
.totals { margin: 0 }
.note { margin: 0.8rem 0 0; font-size: 0.82rem; overflow-wrap: anywhere }

.vaccine-totals { display: grid; grid-template-columns: repeat(auto-fill, minmax(9.5rem, 1fr)); gap: 0.5rem 1rem; margin: 0 0 0.75rem; font-size: 0.82rem; line-height: 1.3 }
.vaccine-totals > div, .vaccine-totals dd { margin: 0 }
.vaccine-totals dt { color: var(--foreground); font-size: inherit; overflow-wrap: anywhere }
.vaccine-totals small { display: block; color: var(--muted-foreground); font-size: inherit }

/* A trip's first row stands out. */
.several .trip-begins { font-weight: 700 }
.several :global(tr):has(.trip-begins) { --row-background: color-mix(in srgb, var(--on-track) 35%, var(--sheet)) }
.several :global(td:is(:nth-child(2), :nth-child(3))) { overflow-wrap: anywhere; white-space: normal }

/* Up to twelve columns have to fit A4. */
.on-paper { width: 100%; border-collapse: collapse }
.on-paper tbody { break-inside: avoid }
.on-paper tr + tr:last-child td { border-bottom: 1pt solid black }
.on-paper :is(th, td) { height: auto; padding: 1pt 3pt; font-size: 9pt; line-height: 1.2; white-space: normal }
.on-paper th { font-size: 8pt; vertical-align: bottom }
.on-paper td:first-child { width: 1%; white-space: nowrap }
.on-paper td:not(.count) { overflow-wrap: anywhere }
.on-paper .count { width: 1%; text-align: end }
.on-paper td:nth-last-child(2), .on-paper tr:first-child:not(:last-child) td:nth-child(-n + 2) { font-weight: 700 }

@media screen { .packing { max-height: 70vh } }
@media print {
  .controls button { display: none }
  .vaccine-totals { font-size: 8pt }
}
