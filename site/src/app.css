.frame { width: min(76rem, 100% - 1.5rem); margin: auto; padding-bottom: 1.5rem }

header { display: flex; flex-wrap: wrap; gap: 0 1rem; align-items: center; padding: 0.6rem 0.2rem }
h1 { margin-right: auto; color: var(--gold); font-size: 1.3rem; letter-spacing: 0 }
.link { color: var(--gold) }
