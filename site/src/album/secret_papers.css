section { max-width: 54rem; margin: auto; display: grid; grid-template-columns: minmax(0, 1fr); gap: 0.9rem; padding: 1.5rem min(2rem, 4vw) }
h2 { font-size: 1.6rem }
h3 { margin-top: 0.8rem; font-size: 1.2rem }
.orders { max-width: 44rem; color: var(--brume-ink); font-size: 1.1rem; font-style: italic }
.terms { display: flex; flex-wrap: wrap; gap: 0.25rem; padding-block: 0.3rem }
