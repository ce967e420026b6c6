.notice {
  display: flex;
  gap: 0.75rem;
  justify-content: space-between;
  align-items: center;
  width: 100%;
  padding: 0.4rem 0.4rem 0.4rem 0.75rem;
  border: 1px solid var(--gold);
  border-radius: 0.5rem;
  background: var(--panel);
  line-height: 1.35;
}

button { flex: none }
