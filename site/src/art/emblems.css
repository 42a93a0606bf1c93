.placed { transition: translate 1.2s ease-in-out }
.wandering { opacity: 0.6; animation: wander 7s -3.5s ease-in-out infinite alternate }
.emblem-rain .wandering { animation-direction: alternate-reverse }
.wavering { opacity: 0.5; animation: waver 2s ease-in-out infinite alternate }

.sun { fill: var(--sun, #fff4c2); transition: fill 1.2s }
.rain-cloud { fill: #eef3fa; stroke: #b5c6de; stroke-width: 1.5 }
.drizzle { stroke: #3f7fc4; stroke-width: 2; stroke-dasharray: 6 10; stroke-linecap: round; animation: fall 0.7s linear infinite }
.crown { fill: #f7c948; stroke: #a8740f; stroke-width: 1.5; stroke-linejoin: round }

.chain, .planks, .rope { fill: none; transition: 1.2s ease-in-out }
.chain { stroke: #35599a; stroke-width: 5; stroke-dasharray: 6 7; stroke-linecap: round }
.chain.larkmoors { stroke: #cf5538 }
.chain.wavering { stroke: #7a4a9c }
.planks { stroke: #8a5d3b; stroke-width: 7; stroke-dasharray: 6 2 }
.rope { stroke: #5f3f2c; stroke-width: 1.8 }

@keyframes wander { from { translate: -130px 0 } to { translate: 130px 0 } }
@keyframes waver { from { opacity: 0.15 } to { opacity: 0.7 } }
@keyframes fall { to { stroke-dashoffset: -16 } }
