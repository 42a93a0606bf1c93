/* Each material has a --color. The sky darkens it by --shade and --gloom. */
.island :is(path, circle) {
  fill: color-mix(in oklab, var(--color), #1c2250 calc(var(--shade, 0%) + var(--gloom, 0%)));
  transition: fill 1.2s;
}

.larkmoor .rock { --color: #b57c4e }
.larkmoor .crag { --color: #8f5b3b }
.larkmoor .lawn { --color: #93b84f }
.larkmoor .hill { --color: #e2bb55 }
.larkmoor .leaves { --color: #5b913f }
.larkmoor .wall { --color: #fff0cf }
.larkmoor .far-wall { --color: #ecd3a3 }
.larkmoor .roof { --color: #cf5538 }

.brume .rock { --color: #70809f }
.brume .crag { --color: #525f80 }
.brume .lawn { --color: #62a291 }
.brume .hill { --color: #4b8481 }
.brume .leaves { --color: #2b5d5e }
.brume .wall { --color: #e3ebf3 }
.brume .far-wall { --color: #bccbdf }
.brume .roof { --color: #35599a }

.wood { --color: #5f3f2c }
.canvas { --color: #fffaf0 }

.island .lamp { fill: #ffc93f; stroke: #5f3f2c88; stroke-width: 0.8 }
.island .beam { fill: #fff3b855; animation: sweep 9s ease-in-out infinite }
.island .root { fill: none; stroke: #6f4a33; stroke-width: 2; stroke-linecap: round }
.island .waterfall { fill: none; stroke: #bfe6f5aa; stroke-width: 7; stroke-linecap: round }
.island .spray { stroke: #fffc; stroke-width: 2.5; stroke-dasharray: 10 14; animation: pour 1s linear infinite }
.sails { animation: turn 14s linear infinite }

@keyframes turn { to { rotate: 360deg } }
@keyframes sweep { 50% { scale: -1 1 } }
@keyframes pour { to { stroke-dashoffset: -24 } }
