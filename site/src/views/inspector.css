.inspector { display: flex; flex-wrap: wrap; align-items: center; gap: 0.6rem 2rem; min-height: 6.4rem; padding: 0.6rem 1rem }

.inspector :global(.story) { flex: 1 1 20rem; padding-left: 0.8rem; border-left: 4px solid var(--fill, var(--rule)) }
.inspector :global(h2) { margin: 0; font-size: 1.1rem }
.inspector :global(p) { margin: 0.15rem 0 0; max-width: 44rem; font-size: 0.9rem; line-height: 1.4 }
