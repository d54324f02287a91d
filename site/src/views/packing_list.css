.controls { margin-bottom: 0.75rem }
.controls select { width: auto }
.totals { margin: 0 }
.note { margin: 0.8rem 0 0; font-size: 0.82rem }

.vaccine-totals { display: grid; grid-template-columns: repeat(auto-fill, minmax(9.5rem, 1fr)); gap: 0.5rem 1rem; margin: 0 0 0.75rem; font-size: 0.82rem; line-height: 1.3 }
.vaccine-totals > div, .vaccine-totals dd { margin: 0 }
.vaccine-totals dt { color: var(--foreground); font-size: inherit; overflow-wrap: anywhere }
.vaccine-totals small { display: block; color: var(--muted-foreground); font-size: inherit }

/* Each row has its date, so that it can be read on any sheet, and a trip's first stands out. */
.several .trip-begins { font-weight: 700 }
.several :global(td:is(:nth-child(2), :nth-child(3))) { overflow-wrap: anywhere; white-space: normal }

@media screen {
  .packing { max-height: 70vh }
  .several :global(tr):has(.trip-begins) { --row-background: color-mix(in srgb, var(--on-track) 35%, var(--sheet)) }
}

/* Several vaccines have up to twelve columns and thousands of rows, which have to fit A4. */
@media print {
  .controls button { display: none }
  .vaccine-totals { font-size: 8pt }
  .several :global(:is(tr, th, td)) { height: auto; break-inside: avoid }
  .several :global(:is(th, td)) { padding: 1pt 3pt; font-size: 9pt; line-height: 1.2 }
  .several :global(th) { font-size: 8pt; white-space: normal }
  .several :global(th svg) { display: none }
  .several :global(:is(th, td).numeric) { width: 1%; min-width: 0; max-width: none }
  .several :global(td:first-child) { width: 1%; white-space: nowrap }
  .several :global(tr):has(.trip-begins) :global(td) { border-top: 1pt solid black }
}
