.controls { display: flex; flex-wrap: wrap; align-items: center; gap: 0.6rem 0.8rem }
.controls select { width: auto; max-width: 12rem }
.controls input { flex: 1 1 12rem; width: auto }
.play { min-width: 5.8rem }
.day { min-width: 8.2rem; font-variant-numeric: tabular-nums }

.pictures { display: grid; grid-template-columns: repeat(auto-fit, minmax(min(26rem, 100%), 1fr)); gap: 1.2rem 2.5rem; margin-block: 1rem 1.5rem }
.pictures :global(figure) { display: flex; flex-direction: column; margin: 0 }
.pictures :global(figcaption) { margin: 0 0 0.5rem; color: var(--muted-foreground); font-size: 0.85rem }
.pictures :global(figcaption strong) { color: var(--foreground) }

.note { margin: 0.8rem 0 0; font-size: 0.82rem }
