.app {
  display: grid;
  grid-template: auto minmax(0, 1fr) / minmax(0, 1fr);
  gap: 0.6rem;
  max-width: 96rem;
  height: 100dvh;
  min-height: 37rem;
  max-height: min(62rem, 75vw);
  margin: auto;
  padding: 0.6rem 1rem 1rem;
  outline: none;
}

header { display: flex; flex-wrap: wrap; gap: 0.25rem 1rem; align-items: center; justify-content: space-between }
h1 { color: var(--gold); font-size: 1.6rem; font-style: italic; letter-spacing: 0 }
main { display: grid; grid-template: minmax(0, 1fr) / minmax(0, 1fr) clamp(19rem, 31%, 28rem); gap: 1rem }

.table {
  display: grid;
  grid-template: auto minmax(0, 1fr) auto / minmax(0, 1fr);
  overflow: hidden;
  border: 1px solid var(--rule);
  border-radius: 0.75rem;
  background: var(--panel);
}

.goal {
  display: flex;
  flex-wrap: wrap;
  gap: 0 2.5rem;
  justify-content: center;
  align-items: baseline;
  padding: 0.55rem 0.75rem;
  color: var(--faded);
  text-align: center;
}

.goal q { color: var(--paper); font-size: 1.15em; white-space: nowrap }
.goal .target { color: var(--gold); font-weight: 700 }
.deck { container-type: inline-size; display: grid; gap: 0.5rem; align-content: center; min-height: 14rem; padding: 0.9rem }

aside { display: flex; flex-direction: column; gap: 0.5rem; overflow-y: auto; scrollbar-width: thin }
aside :global(h2) { font-size: 1.3rem; letter-spacing: 0 }

@media (width < 56rem) {
  .app { height: auto; max-height: none; padding: 0.5rem }
  h1 { font-size: 1.3rem }
  main { grid-template: none / minmax(0, 1fr) }
  .goal { font-size: 0.9rem }
  .scene { height: clamp(12rem, min(60vw, 42svh), 24rem) }
  .deck { padding: 0.7rem 0.5rem }
}
