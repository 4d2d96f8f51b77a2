.game {
  display: grid;
  grid-template-rows: auto minmax(0, 1fr);
  height: 100dvh;
}

main {
  display: grid;
  grid-template: minmax(0, 1fr) / minmax(0, 1fr) clamp(23rem, 36vw, 33rem);
}

aside {
  position: relative;
  overflow-y: auto;
  border-left: 1px solid var(--rule);
}
