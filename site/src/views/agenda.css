.agenda {
  align-items: stretch;
  max-width: none;
  min-height: 100%;
  padding-bottom: 0;
}

h2 { outline: none }

.advice {
  color: var(--faint-ink);
  font-size: 0.9rem;
}

.names {
  display: flex;
  flex-wrap: wrap;
  gap: 0.25rem 1.5rem;
  font-weight: 700;
}

.fusions {
  display: grid;
  gap: 0.45rem;
}

.fusions h3 { margin: 0 }

footer {
  position: sticky;
  bottom: 0;
  display: flex;
  flex-wrap: wrap;
  align-items: center;
  justify-content: end;
  gap: 0.5rem;
  margin: auto -1.5rem 0;
  padding: 0.7rem 1.5rem;
  border-top: 1px solid var(--rule);
  background: var(--parchment);
}

footer p {
  flex: 1 1 9rem;
  font-size: 0.95rem;
  font-weight: 700;
  line-height: 1.2;
}

.trouble { color: #a3261c }
