.game {
  display: grid;
  grid-template-rows: auto auto minmax(0, 1fr);
  height: 100dvh;
}

.damage p {
  margin: 0;
  padding: 0.5rem 1.5rem;
  background: var(--claret);
  color: var(--paper);
}

main {
  display: grid;
  grid-template: minmax(0, 1fr) / minmax(0, 1fr) clamp(23rem, 36vw, 33rem);
}

aside {
  position: relative;
  overflow-y: auto;
  border-left: 1px solid var(--rule);
  scroll-padding-bottom: 8rem;
}

.outlooks {
  display: grid;
  grid-template: auto minmax(0, 1fr) / minmax(0, 1fr);
}

.outlooks :global([role="tablist"]) {
  margin: 0;
  padding-inline: 1.5rem;
}

.outlook {
  margin: 0;
  padding: 0;
  overflow-y: auto;
}

.padded { padding: 1rem 1.5rem }

/* In a narrow window the desk goes under the board, and the whole page scrolls. */
@media (max-width: 900px) {
  .game, main {
    display: block;
    height: auto;
  }

  .outlook { overflow: visible }

  aside {
    overflow: visible;
    border-top: 1px solid var(--rule);
    border-left: 0;
  }

  .padded { padding: 1rem 0.5rem }
}
