.toolbar { display: flex; flex-wrap: wrap; align-items: center; gap: 0.4rem 0.6rem; padding: 0.5rem 1rem; border-bottom: 1px solid var(--rule); font-size: 0.85rem }
.hint { margin: 0 auto 0 0.6rem }

@media not (any-pointer: coarse) { .by-finger { display: none } }
@media (pointer: coarse) { .hint { display: none } }
@media (max-width: 700px) {
  .toolbar { gap: 0.4rem; padding-inline: 0.6rem }
  .toolbar > button { padding-inline: 0.5rem; font-size: 0.8rem }
  .toolbar > button :global(svg) { display: none }
}
@media (max-width: 359px) { .segmented button { padding-inline: 0.35rem } }
