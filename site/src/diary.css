.diary { width: min(54rem, 100vw - 1.5rem); max-width: none }
header { display: flex; flex-wrap: wrap; gap: 0.75rem; align-items: baseline; margin-bottom: 0.75rem }
header p { margin-right: auto; color: var(--faded) }
.invitations { display: grid; grid-template-columns: repeat(auto-fill, minmax(15rem, 1fr)); gap: 0.5rem }

.invitation, .own-table {
  display: grid;
  grid-template-columns: 1fr;
  gap: 0;
  padding: 0.55rem 0.75rem;
  border: 1px solid var(--rule);
  border-radius: 0.5rem;
  background: var(--night);
  text-align: left;
}

:is(.invitation, .own-table):is(:hover, [aria-current]) { border-color: var(--gold) }
q { color: var(--faded); font-style: italic }
.company { display: flex; align-items: center; margin-top: 0.3rem }
.company :global(.cameo) { width: 1.8rem; height: 1.8rem; margin-right: -0.2rem }
.company :global(.stars) { margin-left: auto }
.own { justify-content: space-between; align-items: center; margin-top: 0.9rem; padding-top: 0.9rem; border-top: 1px solid var(--rule) }
.own-table { grid-template-rows: auto auto 1fr auto }
.own-table small { align-self: start; line-height: 1.3 }
.own-table small, .none-yet { color: var(--faded) }
.pot-luck { display: flex; flex-wrap: wrap; gap: 0.5rem 1rem; justify-content: end; align-items: center; margin-top: 0.9rem }
