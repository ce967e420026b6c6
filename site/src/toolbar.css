.toolbar { display: flex; gap: 0.25rem; align-items: center }
select { width: auto }
