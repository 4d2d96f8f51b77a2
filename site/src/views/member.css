.member {
  display: grid;
  grid-template-columns: auto 1fr auto;
  align-items: center;
  gap: 0 0.5rem;
  margin: 0;
}

.member .cherished { grid-column: 2 / -1 }

.patience {
  color: var(--faint-ink);
  font-size: 0.85rem;
}

.cherished {
  display: flex;
  flex-wrap: wrap;
  gap: 0 0.8em;
  font-size: 0.88rem;
  line-height: 1.35;
}

.hearts { color: var(--claret) }
del { color: var(--faint-ink) }
