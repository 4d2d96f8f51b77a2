.field {
  fill: var(--tint);
  stroke: var(--paper);
  stroke-width: 1;
}

.device {
  color: var(--paper);
  fill: none;
  stroke: currentColor;
  stroke-linecap: round;
  stroke-linejoin: round;
  stroke-width: 2;
}

.device :global(svg) {
  width: 24px;
  height: 24px;
}

.seal {
  flex: none;
  width: var(--seal-size, 1.5em);
  height: var(--seal-size, 1.5em);
}
