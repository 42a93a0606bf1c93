.minutes { padding: 0 0.25rem; font-size: 0.92rem }
.minutes h2 { margin-bottom: 0.3rem; color: var(--gold) }
p { color: #cfd0e3; font-style: italic }
.heads { display: flex; justify-content: space-between; padding-left: 1.6rem }

ol { margin: 0; padding: 0; list-style: none }
li { display: grid; grid-template-columns: auto auto 1fr auto; gap: 0.25rem 0.5rem; align-items: center; margin: 0; padding: 0.25rem 0; border-top: 1px solid #ffffff1a }
.count { min-width: 1.1rem; color: var(--gold) }
.verdict { line-height: 1 }
.yes { grid-column: span 2; color: var(--pale-leaf) }
.marks, .hint { grid-column: 2 / -1; line-height: 1.15 }
.marks { color: var(--gold) }

.package { display: flex; gap: 2px; width: auto }
.package:hover { filter: brightness(1.2) }

.tile {
  display: grid;
  place-items: center;
  width: min(1.35rem, 8vw - 0.7rem);
  aspect-ratio: 1;
  border-radius: 3px;
  background: var(--term);
  color: white;
  font-size: 0.75rem;
}

.tile.term-vague { border-radius: 50% }
.tile.term-missing { background: none; color: #ffffff70 }

.in-words { width: min(22rem, 100vw - 2rem) }
.in-words h2 { outline: none }
dl { display: grid; grid-template-columns: auto 1fr; gap: 0.4rem 1rem; align-items: center; margin: 1rem 0 }
dt { display: flex; gap: 0.5rem; align-items: center; color: var(--faded-ink) }
dt .tile { width: 1.35rem }
dt .tile.term-missing { color: inherit }
dd { margin: 0; font-weight: 700 }
footer { display: flex; flex-wrap: wrap; gap: 0.5rem; justify-content: space-between }

/* Without the terms' colors, a square tile is as full as our share of the article. */
@media (forced-colors: active) {
  .package { border: 0 }
  .tile { height: 1.5rem; aspect-ratio: auto; place-content: center }
  .tile.term-larkmoor { background: ButtonText; color: ButtonFace }
  .tile.term-even { border: solid; border-width: 1px 1px 0.5rem }
  .tile.term-brume { border: solid; border-width: 3px 1px }
  .tile.term-vague { background: Highlight; color: HighlightText }
  .tile.term-missing { color: GrayText }
}
