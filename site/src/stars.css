.stars { display: inline-flex; gap: 0.1em; color: #6d8880 }
.earned { color: var(--gold) }
.earned :global(svg) { fill: currentColor }
