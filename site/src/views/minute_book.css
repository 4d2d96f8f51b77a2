ol {
  display: grid;
  gap: 0.6rem;
  margin: 0;
  padding-left: 1.3rem;
}

li { margin: 0 }

li::marker {
  color: var(--claret);
  font-weight: 700;
}
