.doses { display: grid; grid-template-columns: auto minmax(0, 1fr) minmax(0, 1fr); align-items: center; gap: 0.4rem 0.8rem; font-size: 0.875rem }
.doses > span { color: var(--muted-foreground) }
.doses strong { white-space: nowrap }

/* A unit is never cut short. If there's no room beside its number, it goes underneath. */
.length { display: flex; flex-wrap: wrap; gap: 0.25rem }
.length input { flex: 1 1 2.6rem; min-width: 0; padding-inline: 0.4rem }
.length select { flex: none; width: auto }

/* On a phone, each dose's name goes above its fields. */
@media (max-width: 460px) {
  .doses { grid-template-columns: repeat(2, minmax(0, 1fr)); gap: 0.3rem 0.5rem }
  .doses > span:first-child { display: none }
  .doses strong { grid-column: 1 / -1 }
}
