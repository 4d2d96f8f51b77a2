.register {
  display: grid;
  grid-template: auto minmax(0, 1fr) / minmax(0, 1fr);
  gap: 0.75rem;
  height: 100%;
  max-height: 100dvh;
  padding: 1rem 1.5rem;
}

.who {
  display: flex;
  align-items: center;
  gap: 0.5rem;
  font-weight: 700;
}

.register :global(.cherished) { display: grid }
.register :global(td) { white-space: normal }
