header {
  --badge-size: 9.5rem;
  position: relative;
  display: flex;
  align-items: center;
  gap: 1rem;
}

header div {
  display: grid;
  gap: 0.3rem;
}

header button {
  position: absolute;
  top: -0.75rem;
  right: -0.75rem;
}

.formal {
  color: var(--faint-ink);
  font-size: 0.92rem;
  font-style: italic;
}

h2 { padding-right: 1.25rem }
