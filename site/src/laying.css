/* It hangs from the top, so that the message stays put as the rest grows. */
.laying { width: min(58rem, 100vw - 1.5rem); max-width: none; margin-block: 1.2rem auto; line-height: 1.35 }
header { display: flex; gap: 0.75rem; justify-content: space-between; align-items: baseline }
form { display: grid; grid-template-columns: minmax(0, 1fr); gap: 0.8rem; max-width: none; margin-top: 0.5rem; counter-reset: part }
section { display: grid; grid-template-columns: minmax(0, 1fr); gap: 0.3rem }

h3 { color: var(--gold); font-size: 1.05rem; counter-increment: part }
h3::before { content: counter(part) ". " }
h3 label { display: inline; font: inherit; color: inherit }
input { width: min(100%, 24rem); font-size: 1.15rem }
.note { color: var(--faded); font-size: 0.9rem }
.fault { color: #ffab9e }

.menus { display: flex; flex-wrap: wrap; gap: 0.3rem 0.6rem; align-items: end; min-height: 4rem; font-size: 1.15rem }
.menu { gap: 0 }
.menu small { padding-left: 0.6rem; color: var(--faded); font-size: 0.85rem; font-style: italic }
select { width: 6rem; height: 2.75rem; color: var(--gold); font-size: inherit; font-weight: 700 }
select[aria-busy="true"] { opacity: 0.5; transition: opacity 0.2s 0.2s }
.fixed { padding-block: 0.55rem; overflow-wrap: anywhere }

footer { display: flex; flex-wrap: wrap; gap: 0.5rem 1rem; justify-content: end; align-items: center; padding-top: 0.8rem; border-top: 1px solid var(--rule) }
footer button { height: 2.75rem; padding-inline: 1.4rem }
.summary { flex: 1 1 11rem }
.summary q { margin-right: 0.5rem; color: var(--gold); font-size: 1.15rem; font-weight: 700 }
.summary span { white-space: nowrap }

@media (width < 30rem), (height < 30rem) {
  .laying { padding: 0.75rem }
}
