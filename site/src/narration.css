.narration {
  display: grid;
  place-content: center;
  min-height: 2lh;
  line-height: 1.35;
  text-align: center;
  text-wrap: balance;
}

@media (width < 40rem) {
  .narration { min-height: 3lh; font-size: 0.95rem }
}
