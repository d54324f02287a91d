p { margin: 0 }
.example { display: flex; flex-wrap: wrap; justify-content: center; gap: 0 1rem; padding: 0.25rem 1rem; background: var(--on-track); font-size: 0.85rem }
.example button { color: inherit; font-size: inherit; font-weight: 600; text-decoration: underline }
