ol { margin: 0; padding: 0; list-style: none }
li { margin: 0 }
.advice { color: var(--faded); line-height: 1.35 }
.cards { display: grid; gap: 0.5rem }

.place-card {
  display: grid;
  grid-template-columns: auto 1fr;
  gap: 0.6rem;
  padding: 0.45rem 0.6rem;
  border: 3px solid transparent;
  border-radius: 0.5rem;
  background: #ddd5c0;
  color: var(--ink);
  transition: background 0.4s, border-color 0.4s;
}

.place-card[aria-current] { border-color: var(--gold); background: #fffaee }
.past { --soft-ink: var(--faded); background: var(--panel); color: var(--faded) }

header { display: flex; flex-wrap: wrap; gap: 0 0.5rem; justify-content: space-between; align-items: baseline }
header small { color: var(--soft-ink); font-style: italic }
h3 { font-size: 1rem }

.words { display: flex; flex-wrap: wrap; margin-inline: -0.3em; line-height: 1.35; letter-spacing: 0.02em }
.words li { padding-inline: 0.3em; border-radius: 0.25em }
.in-target { font-weight: 700 }
.chosen { background: var(--claret); color: white }
.outranked { text-decoration: line-through }

/* Below the game they aren't scrolled to, so the one that's needed now goes to the top. */
@container cards-below (width > 0) {
  .past { order: 1 }
}
