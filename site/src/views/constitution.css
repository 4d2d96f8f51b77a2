.customs, .committee {
  display: grid;
  gap: 0.6rem;
  margin: 0;
  padding: 0;
}

.customs > div { display: block }
.customs > div, li { break-inside: avoid }

dt {
  color: var(--faint-ink);
  font-size: 0.85rem;
  font-style: italic;
}

dd { margin: 0 }

.committee { gap: 0.35rem }

li {
  display: flex;
  gap: 0.5rem;
  margin: 0;
}
