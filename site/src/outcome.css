.outcome, .verdict { display: grid; gap: 0.5rem; justify-items: center; text-align: center }
.verdict { outline: none }
h2 { color: var(--gold); font-size: 1.7rem; font-style: italic; letter-spacing: 0 }
.aftermath { font-size: 1.1rem }
.tally { display: flex; flex-wrap: wrap; gap: 0 0.75rem; justify-content: center; align-items: center; color: var(--faded) }
.tally :global(.stars) { font-size: 1.4rem }
.choices { display: flex; flex-wrap: wrap; gap: 0.5rem; justify-content: center; margin-top: 0.3rem }
.choices button { height: 2.6rem; padding-inline: 1.2rem }

@container sideways (width > 0) {
  .outcome { grid-area: narration / narration / controls; align-content: center; padding: 0.5rem }

  /* Three buttons have to share one row, since the longest ending leaves no room for a second. */
  .choices:has(> :nth-child(3)) button { padding-inline: 0.5rem; font-size: 0.9rem }
}
