.stage { display: block; width: 100%; height: 100%; user-select: none }
text { fill: var(--ink); font-weight: 700; text-anchor: middle; text-transform: uppercase }

.you { fill: var(--paper); font-size: 22px; letter-spacing: 0.15em }
.letter { fill: var(--gold); font-size: 38px }
.letter rect, .letter path { stroke: #fff3cf; stroke-width: 3 }
.letter.blotted { fill: var(--claret) }
.letter.blotted text, .ahem text { fill: var(--paper) }

.ahem { fill: var(--claret); font-size: 34px }
.ahem path { stroke: var(--paper); stroke-width: 3; stroke-linejoin: round }
.bubble { fill: var(--paper); font-size: 31px; transform-origin: -180px 96px }

/* The picture is at its smallest here, and its writing shrinks with it. */
@container low (width > 0) {
  .you { font-size: 28px }
}

@media (prefers-reduced-motion: no-preference) {
  .ahem, .bubble { animation: pop 0.25s cubic-bezier(0.3, 1.6, 0.6, 1) }
}

@keyframes pop { from { scale: 0.4 } }
