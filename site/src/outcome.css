.outcome, .verdict { display: grid; gap: 0.5rem; justify-items: center; text-align: center }
.verdict { outline: none }
h2 { color: var(--gold); font-size: 1.7rem; font-style: italic; letter-spacing: 0 }
.aftermath { font-size: 1.1rem }
.tally { display: flex; flex-wrap: wrap; gap: 0 0.75rem; justify-content: center; align-items: center; color: var(--faded) }
.tally :global(.stars) { font-size: 1.4rem }
.choices { display: flex; flex-wrap: wrap; gap: 0.5rem; justify-content: center; margin-top: 0.3rem }
.choices button { height: 2.6rem; padding-inline: 1.2rem }
