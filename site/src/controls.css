.controls { display: flex; flex-wrap: wrap; gap: 0.5rem; justify-content: center; align-items: center }

.main {
  width: 15rem;
  height: 3rem;
  font-size: 1.2rem;
  font-weight: 700;
  touch-action: manipulation;
}

.main.cough { background: #c23a40; border-color: #c23a40; color: white }
input { width: min(100%, 30rem); margin-inline: auto }
.key { font-size: 0.8em; font-weight: 400; font-variant: small-caps }

@media (pointer: coarse) {
  .key { display: none }
}

@media (width < 40rem) {
  .main { width: 100% }
}

@container low (width > 0) {
  .main { height: 2.75rem }
}

@container sideways (width > 0) {
  input { grid-area: slider; width: calc(100% - 1rem); height: 2.75rem }
  .controls { grid-area: controls; gap: 0.35rem; padding-inline: 0.5rem }
  .controls button { flex: auto; min-height: 2.75rem }
  .main { width: 100% }
}
