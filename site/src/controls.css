.controls { display: flex; flex-wrap: wrap; gap: 0.5rem; justify-content: center; align-items: center }

.main {
  width: 13rem;
  height: 3rem;
  font-size: 1.2rem;
  font-weight: 700;
  touch-action: manipulation;
}

.main.cough { background: #c23a40; border-color: #c23a40; color: white }

@media (width < 40rem) {
  .main { width: 100% }
}
