.deed { display: grid; grid-template-columns: 1fr; gap: 0.6rem; margin: 1rem 0; text-align: left }
.deed div { display: block; padding-left: 0.75rem; border-left: 3px solid var(--term) }
dt { color: var(--term); font-size: 0.85rem; font-weight: 700 }
dd { margin: 0; font-style: italic; line-height: 1.3 }
