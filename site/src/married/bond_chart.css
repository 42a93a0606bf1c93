.chart { display: block; width: 100%; overflow: visible }

text { fill: var(--faded-moonlight); font-size: 12px }
.rule { stroke: #ffffff1f }
.brink { stroke: #f08a8a; stroke-dasharray: 2 4 }
.warning-label { fill: #f0a3a3; font-style: italic }

polyline { fill: none; stroke-linejoin: round }
.bond { stroke: var(--gold); stroke-width: 2.5 }
.rival { stroke: var(--faded-moonlight); stroke-width: 1.5; stroke-dasharray: 4 4 }

circle { fill: var(--pale-leaf); stroke: var(--night); stroke-width: 1.5 }
.wedding { fill: var(--gold) }
.quarrel { fill: var(--night); stroke: #f57f7f; stroke-width: 2.5 }

@media (max-width: 640px) {
  text { font-size: 17px }
}

/* A contrast theme changes what's behind an SVG, but none of its colors. */
@media (forced-colors: active) {
  text, .warning-label { fill: CanvasText }
  .rule { stroke: GrayText; stroke-width: 0.75 }
  .brink, .bond, .rival { stroke: CanvasText }
  circle { fill: CanvasText; stroke: Canvas }
  .wedding { fill: Highlight; stroke: Highlight; stroke-width: 4 }
  .quarrel { fill: Canvas; stroke: CanvasText }
}
