.controls { display: flex; flex-wrap: wrap; gap: 0.5rem; justify-content: center; align-items: center }

.main {
  width: 15rem;
  height: 3rem;
  font-size: 1.2rem;
  font-weight: 700;
  touch-action: manipulation;
}

.main.cough { background: #c23a40; border-color: #c23a40; color: white }
input { width: min(100%, 30rem); margin-inline: auto }
.key { font-size: 0.8em; font-weight: 400; font-variant: small-caps }

@media (pointer: coarse) {
  .key { display: none }
}

@media (width < 40rem) {
  .main { width: 100% }
}
