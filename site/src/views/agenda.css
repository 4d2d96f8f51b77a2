.agenda {
  align-items: stretch;
  max-width: none;
  min-height: 100%;
  padding-bottom: 0;
}

h2 { outline: none }

.agenda :global(.advice) {
  color: var(--faint-ink);
  font-size: 0.9rem;
}

footer {
  position: sticky;
  bottom: 0;
  display: grid;
  grid-template-columns: minmax(0, 1fr) auto auto;
  align-items: center;
  gap: 0.5rem;
  margin: auto -1.5rem 0;
  padding: 0.7rem 1.5rem;
  border-top: 1px solid var(--rule);
  background: var(--parchment);
}

footer [type="button"] {
  border: 1px solid var(--rule);
  background: var(--paper);
}

footer p {
  font-size: 0.92rem;
  font-weight: 700;
  line-height: 1.2;
}

.trouble { color: #a3261c }

/* The desk is narrowest on a phone, and in a window that only just has room for it at the side. */
@media (max-width: 500px), (900px < width < 1250px) {
  footer { grid-template-columns: auto 1fr }
  footer p { grid-column: 1 / -1 }
}
