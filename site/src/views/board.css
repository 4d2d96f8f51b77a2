.stage {
  position: relative;
  height: 100%;
  overflow: hidden;
  background: linear-gradient(#dbe7e2, #f5efd9 75%);
}

.board {
  position: relative;
  display: block;
  width: 100%;
  height: 100%;
  user-select: none;
}

.bubble {
  outline: none;
  cursor: pointer;
}

.bubble:hover :global(.rim) { stroke-width: 4 }

.bubble:focus-visible :global(.rim) {
  stroke: var(--ink);
  stroke-width: 4;
}

.bubble[aria-pressed="true"] :global(.rim) {
  stroke-width: 5;
  filter: drop-shadow(0 0 7px var(--tint));
}
