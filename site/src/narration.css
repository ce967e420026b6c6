.narration {
  display: grid;
  place-content: center;
  min-height: 2lh;
  line-height: 1.35;
  text-align: center;
  text-wrap: balance;
}

@media (width < 40rem) {
  .narration { min-height: 3lh; font-size: 0.95rem }
}

@container low (width > 0) {
  .narration { font-size: 1rem; line-height: 1.15 }
  .wordy { font-size: 0.9rem }
}

@container sideways (width > 0) {
  .narration { grid-area: narration; padding-inline: 0.5rem; font-size: 0.9rem; line-height: 1.2 }
  .wordy { font-size: 0.72rem; line-height: 1.1 }

  @container cards-beside (width > 0) {
    .wordy { font-size: clamp(0.75rem, 1.2vw, 0.9rem) }
  }
}
