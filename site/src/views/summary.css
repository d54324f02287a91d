.summary { display: flex; flex-wrap: wrap; align-items: center; gap: 0.5rem 2.5rem }
p { margin: 0 }

.headline { display: flex; align-items: center; gap: 1rem }
.headline .muted { max-width: 16rem; line-height: 1.3 }
.figure { font: 1.2rem var(--font-heading); white-space: nowrap }
.figure strong { font-size: 2.9rem; line-height: 1; font-variant-numeric: lining-nums tabular-nums }

.causes { flex: 1 1 30rem; min-width: 0 }
.bar { display: flex; gap: 2px; height: 14px; border-radius: 7px; overflow: hidden }
.bar span { background: var(--fill); flex-basis: 0; transition: flex-grow 0.2s }

ul { display: flex; flex-wrap: wrap; gap: 0.1rem 1.1rem; margin: 0.45rem 0 0; padding: 0; list-style: none; font-size: 0.82rem }
li { margin: 0; white-space: nowrap; font-variant-numeric: tabular-nums }
li::before { content: ""; display: inline-block; width: 0.7em; height: 0.7em; margin-right: 0.4em; border-radius: 3px; background: var(--fill) }

/* It keeps its room while it's empty, so that nothing moves under a drag. */
.change { width: 7.5rem; min-height: 1.6rem }
