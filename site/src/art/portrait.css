.portrait { display: block; width: 100%; border: 3px solid var(--gold); border-radius: 50%; background: #a9c6dc }
.moving { transition: 0.5s }
.ruff { fill: white; stroke: #c4cfdf }

.brow, .nose, .mouth, .monocle { fill: none; stroke-linecap: round; stroke-linejoin: round }
.brow { stroke: #eef0f5; stroke-width: 3 }
.nose { stroke: #94603f; stroke-width: 1.5 }
.mouth { stroke: #7c2429; stroke-width: 2.5 }
.monocle { stroke: #f7d574; stroke-width: 1.3 }
