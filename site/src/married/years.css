main {
  display: grid;
  grid-template-columns: minmax(0, 7fr) minmax(0, 5fr);
  grid-template-rows: auto auto 1fr;
  gap: 0.8rem 1.1rem;
}

.paper { display: grid; grid-area: 1 / 2 / span 3; padding: 1.4rem 1.6rem }
.page { display: flex; flex-direction: column; font-size: 1.12rem; animation: turn 0.5s }
.drawer { font-size: 0.92rem }
h2 { margin-bottom: 0.5em }
h2 + p { line-height: 1.35 }
section .eyebrow { margin: 0.3rem 0; color: var(--gold) }

@keyframes turn { from { opacity: 0; translate: 1rem 0 } }

@media (max-width: 900px) {
  main { grid-template: none / minmax(0, 1fr); max-width: 40rem; margin: auto; padding-bottom: 3rem }
  .paper { grid-area: auto; padding: 1rem 1.25rem }
  .page { font-size: 1rem }
}
