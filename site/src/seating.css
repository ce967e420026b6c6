.seating { display: grid; grid-template-columns: minmax(0, 1fr) 21rem; gap: 0.6rem 1.25rem }
.note { margin-bottom: 0.4rem; color: var(--faded); font-size: 0.9rem }
.roster { display: grid; grid-template-columns: repeat(auto-fill, minmax(9.5rem, 1fr)); gap: 0.35rem }

.guest { padding: 0.3rem 0.4rem; border: 1px solid var(--rule); border-radius: 0.5rem; background: var(--night); text-align: left }
.guest:enabled:hover, .guest[aria-pressed="true"] { border-color: var(--gold) }
.guest[aria-pressed="true"] { background: #2b4842 }

.portrait { display: flex; flex: 1; gap: 0.45rem; align-items: center; min-width: 0; font-size: 0.9rem; line-height: 1.2 }
.portrait :global(.cameo) { width: 2.25rem; height: 2.25rem }
.portrait small { display: block; color: var(--faded); font-size: 0.8rem }

/* A row's handle is drawn by its background, which style.css would paint over. */
.seats :global(li > button:first-child) { background: revert-layer }
.seats { gap: 0.25rem }
.seats :global(li) { gap: 0; padding: 0.1rem }
.seats .icon { flex: none; width: 2.5rem; height: 2.5rem }
.nobody { padding: 1rem; border: 1px dashed var(--rule); border-radius: 0.5rem; color: var(--faded); text-align: center }

@media (width < 46rem) {
  .seating { grid-template-columns: minmax(0, 1fr) }
}
