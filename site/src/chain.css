.chain { margin: 0; padding: 0.5rem 0.75rem; border-radius: 0.5rem; background: var(--paper); color: var(--soft-ink); list-style: none }

li {
  position: relative;
  display: flex;
  gap: 0.7rem;
  align-items: center;
  margin: 0;
  padding: 0.6rem 1.8rem 0.6rem 0;
  line-height: 1.35;
}

/* A thread runs behind the portraits, from the first to the last. */
li { background: linear-gradient(var(--gold), var(--gold)) 1.4rem 0 / 0.2rem 100% no-repeat }
li:first-child { background-position-y: 100%; background-size: 0.2rem 50% }
li:last-child { background-size: 0.2rem 50% }
li:last-child q { color: var(--claret); font-size: 1.15em; font-weight: 700 }

b, .reply { display: block }
b { color: var(--ink); font-size: 0.9rem }
q { color: var(--ink) }
mark { padding: 0 0.03em; border-radius: 0; background: var(--gold); color: var(--ink) }
.hole { background: var(--claret); color: white }
.replay { position: absolute; inset: 0 -0.4rem 0 auto; margin: auto; color: var(--soft-ink) }
.replay:hover { background: #0001 }

@media (prefers-reduced-motion: no-preference) {
  li { animation: unfold 0.4s calc(var(--step) * 0.25s) backwards }
}

@keyframes unfold { from { opacity: 0 } }
