.game {
  display: grid;
  grid-template-rows: auto minmax(0, 1fr);
  height: 100dvh;
}
