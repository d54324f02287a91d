/* Nothing here may change height with its figures, or the calendar would move under a drag. */
.summary { display: flex; flex-wrap: wrap; align-items: center; gap: 0.6rem 2rem }
p { margin: 0 }

.headline { display: flex; flex: 0 1 35rem; align-items: center; gap: 1rem }
.headline .muted { flex: 1; font-size: 0.9rem; line-height: 1.3 }
.headline .muted strong { color: var(--foreground); overflow-wrap: anywhere }
.figure { min-width: 7.6rem; font: 1.2rem var(--font-heading); white-space: nowrap }
.figure strong { font-size: 2.9rem; line-height: 1; font-variant-numeric: lining-nums tabular-nums }
.change { flex: none; width: 7.5rem; height: 1.6rem }

.causes { flex: 1 1 36rem; min-width: 0 }
.bar { display: flex; gap: 2px; height: 10px; border-radius: 5px; overflow: hidden }
.bar span { flex-basis: 0; background: var(--fill); transition: flex-grow 0.2s }

ul { display: grid; grid-template-columns: repeat(5, auto); gap: 0.3rem 0.8rem; margin: 0.4rem 0 0; padding: 0; list-style: none }
li { margin: 0; padding-left: 0.45rem; border-left: 5px solid var(--fill); color: var(--muted-foreground); font-size: 0.76rem; line-height: 1.25; white-space: nowrap }
li strong { display: block; color: var(--foreground); font-size: 0.9rem; font-variant-numeric: tabular-nums }

@media (max-width: 700px) {
  .headline { display: grid; grid-template: "figure change" "words words" / 1fr auto; gap: 0.1rem }
  .headline .muted { grid-area: words; font-size: 0.8rem }
  ul { grid-template-columns: repeat(3, auto) }
}
@media (max-width: 359px) { ul { grid-template-columns: repeat(2, auto) } }
