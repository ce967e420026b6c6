.sharing { display: flex; flex-wrap: wrap; gap: 0.35rem 0.5rem; align-items: center }
p { color: var(--gold); line-height: 1.35 }
textarea { width: 100%; min-height: 0; word-break: break-all; resize: none }
