/* The window's size settles two things, and only this sheet says how. A rem is 16 pixels here.

   The game has one of four layouts. Each has one block below, and no two of those apply at once.

                       height under 30rem   30 to 40rem   40rem and over
     width under 34rem      upright           upright        upright
     34 to 41rem            sideways          upright        upright
     41 to 56rem            sideways          low            upright
     56rem and over         sideways          low            roomy

   The cards are beside the game from a width of 56rem, or from 62rem if it's sideways. Otherwise
   they're below it. So a window of 1000 by 470 is sideways, with the cards beside.

   The widths
     34rem  is about the least that the game gets unless it's upright. The smallest phone on its
            side, at 568 pixels, has a little more.
     41rem  is just under 667 pixels, from which the game has to show with no scrolling.
     56rem  is 34 for the game, 19 for the cards, and 3 for the gap and the margins.
     62rem  is wider than any phone on its side, and leaves a sideways game about 41 beside the cards.
   The heights
     30rem  is taller than any phone on its side. Under it, the buttons don't fit below the picture.
     40rem  is a little over the 37 that the roomy and upright layouts need.

   A view that adapts asks by name in its own sheet, as in `@container sideways (width > 0)`. The
   game's layout names .table, and the cards' place names main. `(width > 0)` is always true, and is
   there because a query needs a condition. */

.app { display: grid; grid-template: auto minmax(0, 1fr) / minmax(0, 1fr); max-width: 96rem; margin: auto; outline: none }
header { display: flex; flex-wrap: wrap; gap: 0.25rem 1rem; align-items: center; justify-content: space-between }
h1 { color: var(--gold); font-style: italic; letter-spacing: 0 }

.table {
  container-type: inline-size;
  display: grid;
  grid-template: auto minmax(0, 1fr) auto / minmax(0, 1fr);
  overflow: hidden;
  border: 1px solid var(--rule);
  border-radius: 0.75rem;
  background: var(--panel);
}

.goal { display: flex; flex-wrap: wrap; justify-content: center; align-items: baseline; color: var(--faded); text-align: center }
.goal q { color: var(--paper); font-size: 1.15em; white-space: nowrap }
.goal .target { color: var(--gold); font-weight: 700 }
.deck { container-type: inline-size; display: grid; align-content: center }

aside { display: flex; flex-direction: column; gap: 0.5rem; overflow-y: auto; scrollbar-width: thin }
aside :global(h2) { font-size: 1.3rem; letter-spacing: 0 }

/* The cards are beside the game, unless the window is too narrow. */
main {
  container: cards-beside / inline-size;
  display: grid;
  grid-template: minmax(0, 1fr) / minmax(0, 1fr) clamp(19rem, 31%, 28rem);
  gap: 1rem;
}

/* Code can't ask by name, so viewport.stet has this query too. A test sees that they agree. */
@media (width < 56rem), (width < 62rem) and (height < 30rem) {
  main { container-name: cards-below; grid-template: none / minmax(0, 1fr) }
}

/* Cards that are beside the game take their height from it, and scroll by themselves. */
@container cards-beside (width > 0) {
  aside { contain: size }
}

/* Roomy: the page is as tall as the window, and the picture gets what height is left. */
@media (width >= 56rem) and (height >= 40rem) {
  .table { container-name: roomy }
  .app { gap: 0.6rem; height: 100dvh; min-height: 37rem; max-height: min(62rem, 75vw); padding: 0.6rem 1rem 1rem }
  h1 { font-size: 1.6rem }
  .goal { gap: 0 2.5rem; padding: 0.55rem 0.75rem }
  .deck { gap: 0.5rem; min-height: 14rem; padding: 0.9rem }
}

/* Upright: the page is one column that scrolls, and the picture has a height of its own. */
@media (width < 34rem), (width < 41rem) and (height >= 30rem), (width < 56rem) and (height >= 40rem) {
  .table { container-name: upright }
  .app { gap: 0.6rem; min-height: 37rem; padding: 0.5rem }
  h1 { font-size: 1.3rem }
  .goal { gap: 0 2.5rem; padding: 0.55rem 0.75rem; font-size: 0.9rem }
  .scene { height: clamp(12rem, min(60vw, 42svh), 24rem) }
  .deck { gap: 0.5rem; min-height: 14rem; padding: 0.7rem 0.5rem }
}

/* Low: the game fills the first screen under the toolbar. The picture gets what height is left, so
   the rest is set closer. */
@media (width >= 41rem) and (30rem <= height < 40rem) {
  .table { container-name: low; min-height: calc(100svh - 3.5rem) }
  .app { gap: 0.25rem; padding: 0.25rem 0.5rem }
  h1 { font-size: 1.3rem }
  .goal { gap: 0 1rem; padding: 0.2rem 0.5rem; font-size: 0.9rem; line-height: 1.3 }
  .scene { contain: size }
  .deck { gap: 0.15rem; padding: 0.55rem 0.5rem 0.4rem }
}

/* Sideways: the game fills the first screen here too, with the buttons beside the picture. The views
   in the deck put themselves in these areas. */
@media (width >= 34rem) and (height < 30rem) {
  .table {
    container-name: sideways;
    grid-template:
      "goal goal" auto
      "scene narration" 1fr
      "scene slider" auto
      "scene controls" auto
      "ribbon ribbon" auto / minmax(0, 1fr) minmax(0, 1fr);
  }

  .app { gap: 0.25rem; padding: 0.25rem 0.5rem }
  h1 { font-size: 1.3rem }
  .goal { grid-area: goal; gap: 0 1rem; padding: 0.2rem 0.5rem; font-size: 0.85rem; line-height: 1.3 }
  .scene { grid-area: scene; contain: size }
  .deck { display: contents }

  /* A picture that was any taller would lose its sides. */
  @container cards-below (width > 0) {
    .table { min-height: min(100svh - 3.5rem, 48vw) }
  }

  /* So would this one, but the cards beside it need the whole height. */
  @container cards-beside (width > 0) {
    .table { min-height: calc(100svh - 3.5rem) }
    .scene { align-self: center; height: min(100%, 45cqw) }
  }
}
