ol {
  display: grid;
  gap: 0.6rem;
  margin: 0;
  padding-left: 1.3rem;
}

li { margin: 0 }

li::marker {
  color: var(--claret);
  font-weight: 700;
}

.next-year {
  display: flex;
  flex-wrap: wrap;
  align-items: baseline;
  justify-content: space-between;
  gap: 0 1rem;
}

.next-year a {
  font-size: 0.88rem;
  font-weight: 400;
}

.adjournment {
  --badge-size: 15rem;
  display: grid;
  justify-items: center;
  gap: 0.5rem;
  text-align: center;
}
