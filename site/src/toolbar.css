.toolbar { display: flex; gap: 0.25rem; align-items: center }
select { width: auto }
label { display: flex; gap: 0.4rem; align-items: center; color: var(--faded) }

@media (width < 24rem) {
  .toolbar { flex-wrap: wrap }
}
