.minute {
  display: grid;
  gap: 0.45rem;
  margin-block: 0.9rem 1.5rem;
  break-inside: avoid;
}

h4 {
  --seal-size: 2.1rem;
  display: flex;
  align-items: center;
  gap: 0.6rem;
  margin: 0;
  font-size: 1.15rem;
}

p { margin: 0 }
.novelties { font-style: italic }

.walkout {
  padding-left: 0.75rem;
  border-left: 3px solid #d9836b;
}
