.gain { color: var(--leaf) }
.loss { color: var(--wax) }
.gist { color: color-mix(in oklab, var(--term), black 15%); font-style: italic }
small { display: block; color: var(--faded-ink); line-height: 1 }
