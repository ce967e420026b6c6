.app {
  display: grid;
  grid-template: auto minmax(0, 1fr) / minmax(0, 1fr);
  gap: 0.6rem;
  max-width: 96rem;
  height: 100dvh;
  min-height: 37rem;
  max-height: min(62rem, 75vw);
  margin: auto;
  padding: 0.6rem 1rem 1rem;
  outline: none;
}

header { display: flex; flex-wrap: wrap; gap: 0.25rem 1rem; align-items: center; justify-content: space-between }
h1 { color: var(--gold); font-size: 1.6rem; font-style: italic; letter-spacing: 0 }
main { display: grid; grid-template: minmax(0, 1fr) / minmax(0, 1fr) clamp(19rem, 31%, 28rem); gap: 1rem }

.table {
  display: grid;
  grid-template: auto minmax(0, 1fr) auto / minmax(0, 1fr);
  overflow: hidden;
  border: 1px solid var(--rule);
  border-radius: 0.75rem;
  background: var(--panel);
}

.goal {
  display: flex;
  flex-wrap: wrap;
  gap: 0 2.5rem;
  justify-content: center;
  align-items: baseline;
  padding: 0.55rem 0.75rem;
  color: var(--faded);
  text-align: center;
}

.goal q { color: var(--paper); font-size: 1.15em; white-space: nowrap }
.goal .target { color: var(--gold); font-weight: 700 }
.deck { container-type: inline-size; display: grid; gap: 0.5rem; align-content: center; min-height: 14rem; padding: 0.9rem }

aside { display: flex; flex-direction: column; gap: 0.5rem; overflow-y: auto; scrollbar-width: thin }
aside :global(h2) { font-size: 1.3rem; letter-spacing: 0 }

@media (width < 56rem) {
  .app { height: auto; max-height: none; padding: 0.5rem }
  h1 { font-size: 1.3rem }
  main { grid-template: none / minmax(0, 1fr) }
  .goal { font-size: 0.9rem }
  .scene { height: clamp(12rem, min(60vw, 42svh), 24rem) }
  .deck { padding: 0.7rem 0.5rem }
}

/* In a low window, the game fills the first screen under the toolbar. */
@media (width >= 34rem) and (height < 30rem), (width >= 41rem) and (height < 40rem) {
  .app { gap: 0.25rem; height: auto; min-height: 0; max-height: none; padding: 0.25rem 0.5rem }
  h1 { font-size: 1.3rem }
  .table { min-height: calc(100svh - 3.5rem) }
  .goal { gap: 0 1rem; padding: 0.2rem 0.5rem; font-size: 0.85rem; line-height: 1.3 }
  .scene { height: auto; contain: size }
}

/* Cards that are beside it take their height from it, and scroll by themselves. */
@media (width >= 62rem) and (height < 30rem), (width >= 56rem) and (30rem <= height < 40rem) {
  aside { contain: size }
}

/* The picture gets what height is left, so the rest is set closer. */
@media (width >= 41rem) and (30rem <= height < 40rem) {
  .goal { font-size: 0.9rem }
  .scene :global(.you) { font-size: 28px }
  .deck { gap: 0.15rem; min-height: 0; padding: 0.55rem 0.5rem 0.4rem }
  .deck :global(.ribbon) { --tile: min(6svh, 96cqw / var(--places)) }
  .deck :global(.narration) { font-size: 1rem; line-height: 1.15 }
  .deck :global(.wordy) { font-size: 0.9rem }
  .deck :global(.main) { height: 2.75rem }
}

/* In the lowest windows, the buttons are beside the picture. */
@media (width >= 34rem) and (height < 30rem) {
  .table {
    container-type: inline-size;
    grid-template:
      "goal goal" auto
      "scene narration" 1fr
      "scene slider" auto
      "scene controls" auto
      "ribbon ribbon" auto / minmax(0, 1fr) minmax(0, 1fr);
  }

  .goal { grid-area: goal }
  .scene { grid-area: scene }
  .deck { display: contents }
  .deck :global(.ribbon) { --tile: min(1.75rem, 96cqw / var(--places)); grid-area: ribbon; padding-block: 0.55rem 0.2rem }
  .deck :global(.narration) { grid-area: narration; padding-inline: 0.5rem; font-size: 0.9rem; line-height: 1.2 }
  .deck :global(.wordy) { font-size: 0.72rem; line-height: 1.1 }
  .deck :global(input) { grid-area: slider; width: calc(100% - 1rem); height: 2.75rem }
  .deck :global(.controls) { grid-area: controls; gap: 0.35rem; padding-inline: 0.5rem }
  .deck :global(.controls button) { flex: auto; min-height: 2.75rem }
  .deck :global(.main) { width: 100% }
  .deck :global(.outcome) { grid-area: narration / narration / controls; align-content: center; padding: 0.5rem }
  /* Three buttons have to share one row, since the longest ending leaves no room for a second. */
  .deck :global(.choices:has(> :nth-child(3)) button) { padding-inline: 0.5rem; font-size: 0.9rem }
}

/* On a phone on its side, the cards are below. cards.css and cards.stet have this query too. */
@media (34rem <= width < 62rem) and (height < 30rem) {
  main { grid-template: none / minmax(0, 1fr) }
  /* A picture that was any taller would lose its sides. */
  .table { min-height: min(100svh - 3.5rem, 48vw) }
}

@media (width >= 62rem) and (height < 30rem) {
  /* So would this one, but the cards beside it need the whole height. */
  .scene { align-self: center; height: min(100%, 45cqw) }
  .deck :global(.wordy) { font-size: clamp(0.75rem, 1.2vw, 0.9rem) }
}
