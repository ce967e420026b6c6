path { stroke-linecap: round; stroke-linejoin: round }
.panel { fill: #3d231b; stroke: #583526; stroke-width: 3 }
.wire { fill: none; stroke: #b08c3f; stroke-width: 1.5 }
.frame { fill: none; stroke: #c79c43; stroke-width: 9 }
.goat { fill: #f8f1e1; stroke: #f8f1e1; stroke-width: 5 }
.horn { fill: none; stroke: #6b3524; stroke-width: 3 }
.chair { fill: #5f1d25; stroke: #8a5a32; stroke-width: 9 }
.hem { fill: none; stroke: #d3b05f; stroke-width: 2; stroke-dasharray: 8 6 }
.plate { fill: #fffdf7; stroke: #c9b383; stroke-width: 2 }
.glass { fill: none; stroke: #9fb0ad; stroke-width: 2 }
.brass { fill: none; stroke: #d4a53f; stroke-width: 7 }
.candle { fill: #fffaf0; stroke: #d8c9a4 }
.flame { fill: #ffc94d; transform-origin: 0 -40px }

@media (prefers-reduced-motion: no-preference) {
  .flame { animation: flicker 0.9s ease-in-out infinite alternate }
}

@keyframes flicker { from { rotate: -5deg } to { rotate: 5deg; scale: 0.9 1.12 } }
