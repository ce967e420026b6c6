.ribbon {
  --largest-tile: 2.5rem;
  --tile: min(var(--largest-tile), 96cqw / var(--places));
  display: flex;
  gap: calc(var(--tile) * 0.55);
  justify-content: center;
  font-size: calc(var(--tile) * 0.55 + 0.25rem);
  font-weight: 700;
  text-transform: uppercase;
}

.word { display: flex; gap: calc(var(--tile) * 0.08) }
.slot { display: grid; grid-template: 1.75em 1.1em / var(--tile); text-align: center }

.tile {
  display: grid;
  place-content: center;
  border-radius: 0.2em;
  background: var(--paper);
  color: var(--ink);
  box-shadow: inset 0 -0.12em #0002;
  transition: translate 0.1s;
}

.landed { background: #7f968c }
.flying { background: var(--gold); translate: 0 -0.3em }
.blotted { background: #c23a40; color: white }
.filled { background: #ffd9cf; color: var(--claret) }
.hinted { outline: 3px solid #ff8a7a; outline-offset: -1px }
.wanted { align-self: end; color: var(--gold); font-size: 0.85em; line-height: 1 }

@container low (width > 0) {
  .ribbon { --largest-tile: 6svh }
}

@container sideways (width > 0) {
  .ribbon { --largest-tile: 1.75rem; grid-area: ribbon; padding-block: 0.55rem 0.2rem }
}

@media (prefers-reduced-motion: no-preference) {
  .filled { animation: flip 0.35s ease-out }
}

@keyframes flip { from { scale: 1 0 } }
