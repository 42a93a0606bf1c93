.minutes { padding: 0 0.25rem; font-size: 0.92rem }
.minutes h2 { margin-bottom: 0.3rem; color: var(--gold) }
p { color: #cfd0e3; font-style: italic }
.heads { display: flex; justify-content: space-between; padding-left: 1.6rem }

ol { margin: 0; padding: 0; list-style: none }
li { display: grid; grid-template-columns: auto auto 1fr auto; gap: 0.25rem 0.5rem; align-items: center; margin: 0; padding: 0.25rem 0; border-top: 1px solid #ffffff1a }
.count { min-width: 1.1rem; color: var(--gold) }
.verdict { line-height: 1 }
.yes { grid-column: span 2; color: #a9dd9b }
.marks, .hint { grid-column: 2 / -1; line-height: 1.15 }
.marks { color: var(--gold) }

.package { display: flex; gap: 2px; width: auto }
.package:hover { filter: brightness(1.2) }

.package span {
  display: grid;
  place-items: center;
  width: min(1.35rem, 8vw - 0.7rem);
  aspect-ratio: 1;
  border-radius: 3px;
  background: var(--term);
  color: white;
  font-size: 0.75rem;
}

.package .term-vague { border-radius: 50% }
.package .term-missing { background: none; color: #ffffff70 }

/* Without the terms' colors, a square tile is as full as our share of the article. */
@media (forced-colors: active) {
  .package { border: 0 }
  .package span { height: 1.5rem; aspect-ratio: auto; place-content: center }
  .package .term-larkmoor { background: ButtonText; color: ButtonFace }
  .package .term-even { border: solid; border-width: 1px 1px 0.5rem }
  .package .term-brume { border: solid; border-width: 3px 1px }
  .package .term-vague { background: Highlight; color: HighlightText }
  .package .term-missing { color: GrayText }
}
