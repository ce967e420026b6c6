.help { width: min(36rem, 100vw - 1.5rem); max-width: none; line-height: 1.4 }
header { display: flex; justify-content: space-between; align-items: baseline }
p, ol { margin-block: 0.6rem }
b { color: var(--gold) }
