.names {
  display: flex;
  flex-wrap: wrap;
  gap: 0.25rem 1.5rem;
  font-weight: 700;
}

.fusions {
  display: grid;
  gap: 0.45rem;
}

.fusions h3 { margin: 0 }
