main { display: grid; grid-template-columns: minmax(0, 1fr); gap: 1.1rem }
.dividers { --primary: var(--gold); justify-self: center; background: none; font-size: 1.15rem }
.keepsakes { display: grid; gap: 1.1rem; max-width: 42rem; margin: auto; font-size: 1.15rem }

.photographs { display: grid; grid-template-columns: repeat(auto-fill, minmax(min(20rem, 100%), 1fr)); gap: 1.1rem }
.photographs .paper { display: flex; flex-direction: column; gap: 1rem; font-size: 0.95rem }

.photograph { aspect-ratio: 800 / 460; border: 7px solid white; box-shadow: 0 2px 6px #3a280f66; rotate: -1.2deg }
.paper:nth-child(even) .photograph { rotate: 1deg }
.caption { text-align: right }
