.pips { display: inline-flex; gap: 5px; padding: 2px }
i { width: 8px; height: 8px; border: 1px solid #b9a273; rotate: 45deg }
.lit { border-color: transparent; background: var(--term, var(--amber)) }

@media (forced-colors: active) {
  .lit { background: CanvasText }
}
