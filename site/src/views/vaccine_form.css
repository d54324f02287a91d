.doses { display: grid; grid-template-columns: auto minmax(0, 1fr) minmax(0, 1fr); align-items: center; gap: 0.4rem 0.8rem; font-size: 0.875rem }
.doses > span { color: var(--muted-foreground) }
.doses strong { white-space: nowrap }
.length { display: grid; grid-template-columns: minmax(2.6rem, 1fr) auto; gap: 0.25rem }
.length input { min-width: 0; padding-inline: 0.4rem }
