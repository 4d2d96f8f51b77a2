header {
  --badge-size: 9.5rem;
  position: relative;
  display: flex;
  align-items: center;
  gap: 1rem;
}

header div {
  display: grid;
  gap: 0.3rem;
}

header button {
  position: absolute;
  top: -0.75rem;
  right: -0.75rem;
}

.formal {
  color: var(--faint-ink);
  font-size: 0.92rem;
  font-style: italic;
}

h2 { padding-right: 1.25rem }

details { margin-top: 0.6rem }

.lapsed {
  --seal-size: 1.7rem;
  display: grid;
  grid-template-columns: auto minmax(0, 1fr) auto;
  align-items: center;
  gap: 0.5rem;
  margin: 0;
  line-height: 1.25;
}

.lapsed small {
  display: block;
  color: var(--faint-ink);
  font-size: 0.85rem;
}

.lapsed button {
  border: 1px solid var(--rule);
  background: var(--parchment);
}
