.finale { display: grid; grid-template-columns: minmax(0, 7fr) minmax(0, 5fr); gap: 0.8rem 1.1rem }

section {
  display: grid;
  grid-area: 1 / 2 / span 2;
  gap: 1.3rem;
  align-content: center;
  padding: 2rem 2.2rem;
  outline: 3px double var(--paper-edge);
  outline-offset: -0.7rem;
  font-size: 1.1rem;
  line-height: 1.35;
  text-align: center;
}

h2 { color: var(--wax); font-size: 2.3em; line-height: 1.15 }
.epitaph { font-style: italic }
footer { display: grid; gap: 0.3rem; justify-items: center; color: var(--faded-ink) }

.tally { display: flex; gap: 0.5rem; justify-content: space-around; margin: 0; padding: 0.8rem 0; border-block: 1px solid var(--paper-edge) }
.tally div { display: flex; flex-direction: column-reverse }
dt { color: var(--faded-ink); font-size: 0.85rem }
dd { margin: 0; font-size: 2rem; line-height: 1 }

figure { margin: 0 }
figcaption { color: var(--faded-moonlight); font-size: 0.9rem; font-style: italic; text-align: center }

@media (max-width: 900px) {
  .finale { grid-template-columns: minmax(0, 1fr); max-width: 40rem; margin: auto }
  section { grid-area: auto; padding: 1.8rem 1.6rem; font-size: 1rem }
}
