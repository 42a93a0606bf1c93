main {
  display: grid;
  grid-template-columns: minmax(0, 5fr) minmax(0, 7fr);
  grid-template-rows: auto auto 1fr;
  gap: 0.9rem 1.1rem;
  align-items: start;
}

.window { position: relative }
.window p { position: absolute; inset: auto 0.7rem 0.2rem; display: flex; justify-content: space-between; color: var(--ink); font-size: 0.85rem; font-style: italic }

/* In a window that's shorter than the parchment, it scrolls to its last article before it sticks.
   54rem is the parchment's height on a laptop, which is about 51rem, with some to spare for words
   that wrap. If the parchment grows, so must this and the 58em below. */
.draft { position: sticky; top: min(0.5rem, 100dvh - 54rem); grid-area: 1 / 2 / span 3 }

/* The browser can't scroll to the part that has stuck above such a window, so the keyboard frees it.
   58em is just over the parchment at its tallest, which is about 57rem at the narrowest width that
   has two columns. */
@media (max-height: 58em) {
  .draft:has(:global(:focus-visible)) { position: static }
}

@media (max-width: 1100px) {
  main { grid-template: none / minmax(0, 1fr); max-width: 44rem; margin: auto }
  .draft { position: static; grid-area: auto }
}
