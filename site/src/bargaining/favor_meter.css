.favor { display: grid; gap: 0.25rem; line-height: 1.2 }
.mood-displeased { --mood: var(--wax) }
.mood-content { --mood: #8f6210 }
.mood-delighted { --mood: var(--leaf) }

b { color: var(--mood) }
small { color: var(--faded-ink) }

.track { position: relative; height: 9px; border-radius: 5px; background: var(--paper-edge) }
.fill { height: 100%; border-radius: inherit; background: var(--mood); transition: width 0.4s, background 0.4s }
.track i { position: absolute; inset-block: -3px; width: 2px; background: var(--ink) }

@media (forced-colors: active) {
  .track { outline: 1px solid }
  .fill { background: Highlight }
  .track i { outline: 1px solid Canvas; background: CanvasText }
}
