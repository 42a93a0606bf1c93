nav { display: flex; gap: 0.5rem; align-items: start }
.primary { position: relative; flex: 1; overflow: hidden }
.toggle { min-width: 5.8rem }

/* This line runs along the button until the page turns. */
i { position: absolute; inset: auto 0 0; height: 3px; background: var(--gold); animation: run linear }

@keyframes run { from { right: 100% } }

@media (max-width: 900px) {
  nav { position: fixed; z-index: 1; inset: auto 0 0; padding: 0.6rem 0.75rem; background: var(--night) }
}

@media (forced-colors: active) {
  i { inset-block-end: 2px; background: ButtonFace }
}
